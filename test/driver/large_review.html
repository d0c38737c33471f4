<!doctype html>
<meta charset="utf-8">
<!-- test/large_review.py opens this, and it posts back what the page showed after each step. -->
<iframe src="/" width="1280" height="800"></iframe>
<script type="module">
  let frame = document.querySelector("iframe");
  const all = (selector) => [...frame.contentDocument.querySelectorAll(selector)];
  const pause = () => new Promise((resolve) => setTimeout(resolve));

  async function find(selector, text = "") {
    for (let tries = 0; tries < 5000; tries++) {
      const found = all(selector).find((it) => it.textContent.includes(text) && !it.disabled);
      if (found) return found;
      await pause();
    }
    throw new Error(`There's no ${selector} ${text}`);
  }

  async function click(text) {
    (await find("button", text)).click();
    await pause();
  }

  async function type(label, text) {
    const field = await find(`[aria-label="${label}"]`);
    field.value = text;
    field.dispatchEvent(new Event("input", { bubbles: true }));
    await pause();
  }

  async function ruleNeedsWork(count) {
    for (let n = 0; n < count; n++) {
      await type("Reason", "It has to be done twice now.");
      (await find(".verdict.needs_work")).click();
      await pause();
    }
  }

  async function reload() {
    frame.contentWindow.location.reload();
    await new Promise((resolve) => frame.addEventListener("load", resolve));
    await find(".figures dd");
  }

  const steps = [];
  async function step(name, work) {
    const began = performance.now();
    await work();
    const figures = all(".figures dd").map((it) => it.textContent);
    steps.push({ name, ms: Math.round(performance.now() - began), figures });
  }

  const rows = (count, row) => Array.from({ length: count }, (_, n) => row(n)).join("\n");
  const words = "The pump shall do what this sentence says, which is about as long as a real one.";
  const family = (n, requirement = words) => [
    `REQ-${n}||${requirement}|`,
    `DES-${n}||${words}|REQ-${n}`,
    `SG-${n}||${words}|DES-${n}`,
    `TST-${n}||${words}|DES-${n}`,
    `TC-${n}||${words}|SG-${n}`,
  ].join("\n");

  async function cardByCard() {
    await step("start", async () => {
      await type("Linked items", rows(400, family));
      await click("Start the review");
    });
    await step("import", async () => {
      await click("Import wording");
      await type("New wording", rows(50, (n) => `REQ-${n}|${words} Twice.`));
      await click("Import 50 changes");
    });
    await step("judge 100 links", () => ruleNeedsWork(100));
    await step("report", () => click("Report"));
    await step("remove 1,000 items", async () => {
      await click("Import wording");
      await type("New wording", rows(200, (n) => family(n, n < 50 ? `${words} Twice.` : words)));
      (await find("dialog [type=checkbox]")).click();
      await click("Import 1,000 changes");
    });
    await step("accept 20 losses", async () => {
      for (let n = 0; n < 20; n++) await click("Accepts its removal");
    });
    await step("report the losses", () => click("Report"));
    await step("restore them, and reword 200", async () => {
      await click("Import wording");
      await type("New wording", rows(400, (n) => family(n, n < 200 ? `${words} Again.` : words)));
      await click("Import 1,200 changes");
    });
    await step("judge 300 links", () => ruleNeedsWork(300));
    await step("rework 200 designs", async () => {
      await click("Import wording");
      await type("New wording", rows(200, (n) => `DES-${n}|${words} Again.`));
      await click("Import 200 changes");
    });
    await step("check 100 findings", async () => {
      for (let n = 0; n < 100; n++) {
        (await find(".verdict.unaffected")).click();
        await pause();
      }
    });
    await step("report the findings", () => click("Report"));
  }

  async function inOneGo() {
    await step("reword one requirement", async () => {
      await type("Linked items", rows(400, family).replaceAll(/\|REQ-\d+/g, "|REQ-0"));
      await click("Start the review");
      await click("Import wording");
      await type("New wording", `REQ-0|${words} Twice.`);
      await click("Import 1 change");
    });
    await step("list its 400 links", async () => {
      await click("All 400 unaffected…");
      await find("dialog li", "DES-399");
    });
    await step("pass them all", () => click("Rule all 400 Unaffected"));
    await step("reload", reload);
  }

  // Each frame is a tab. The second press is too much for the browser to keep.
  async function twoTabs() {
    const [first, second] = [frame, frame.cloneNode()];
    async function reword(wording) {
      await click("Import wording");
      await type("New wording", `REQ-0|${wording}`);
      await click("Import 1 change");
    }
    async function passAll(count) {
      await click(`All ${count} unaffected…`);
      await click(`Rule all ${count} Unaffected`);
    }
    async function undo(answer) {
      frame = first;
      (await find('[aria-label="Undo"]')).click();
      await find("dialog", "would lose the verdict on REQ-0 → DES-1.");
      await click(answer);
    }
    async function reloadSecond() {
      frame = second;
      await reload();
    }

    await step("fill the browser", async () => {
      const designs = rows(1999, (n) => `DES-${n}||${words.repeat(5).slice(0, 350)}|REQ-0`);
      await type("Linked items", `REQ-0||${words}|\n${designs}`);
      await click("Start the review");
      await reword("Once.");
      await passAll("1,999");
      await reword("Twice.");
      (await find(".verdict.unaffected")).click();
      await passAll("1,998");
    });
    await step("judge in another tab", async () => {
      frame = document.body.appendChild(second);
      await ruleNeedsWork(1);
    });
    await step("undo, and say no", () => undo("Keep it"));
    await step("the other tab keeps it", reloadSecond);
    await step("undo, and say yes", () => undo("Replace it"));
    await step("the other tab loses it", reloadSecond);
  }

  try {
    await { cardByCard, inOneGo, twoTabs }[location.hash.slice(1)]();
  } catch (error) {
    steps.push({ name: error.message, ms: 0, figures: [] });
  }
  await fetch("/", { method: "POST", body: JSON.stringify(steps) });
</script>
