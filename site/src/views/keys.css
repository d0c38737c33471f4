.keys { font-size: 0.8rem; text-align: center; }
.keys span + span { margin-left: 1.5rem; }
h2 { margin-bottom: 0.75rem; font-size: 1.4rem; }
