.items { --wording-size: 1rem; padding: 1rem; }
