#!/usr/bin/env node
// The right button moves the floor, and never draws or colors.
import assert from "node:assert";
import { withTab } from "./support/chromium.mjs";

setTimeout(() => assert.fail("the page has hung"), 120_000).unref();

await withTab(process.env.SITE, async (tab) => {
  await tab.visit("/", `document.querySelector(".coats > .gold")`);
  const coats = () => tab.evaluate(`document.querySelector(".coats").innerHTML`);
  const goldRing = () => tab.middleOf(".coats > .gold");
  const [colors, [x, y]] = [await coats(), await goldRing()];

  // This is on the gold ring of a first visit.
  await tab.tap([876, 400], "right");
  assert.equal(await coats(), colors);

  await tab.drag([876, 400], [792, 400], "right");
  assert.deepEqual((await goldRing()).map(Math.round), [x - 84, y].map(Math.round));
  assert.equal(await tab.evaluate(`document.querySelector(".tools [aria-pressed=true]").textContent`), "Lizard");
  assert(await tab.evaluate(`document.querySelector("[aria-label=Undo]").disabled`));
});
