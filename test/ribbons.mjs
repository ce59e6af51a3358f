#!/usr/bin/env node
// However many ribbons are colored, a touch and its Undo and Redo take at most a second longer than
// with none, and each move of a drag with Reshape at most a tenth of one. It prints the times that
// README.md sums up.
import assert from "node:assert";
import { execFileSync } from "node:child_process";
import { withTab } from "./support/chromium.mjs";

setTimeout(() => assert.fail("the page has hung"), 600_000).unref();

function coloredRibbons(count, spacing) {
  const line = `codec.hex(json.encode(colored_ribbons(${count}, spacing: ${spacing})))`;
  const printed = execFileSync("stet", ["eval", "--json", "site/src/rules/doodles.tests", line], { stdio: "pipe" });
  const [quoted] = JSON.parse(printed).lines[0].cases[0].results;
  return Buffer.from(JSON.parse(quoted), "hex").toString();
}

const tool = (place) => `.tools button:nth-child(${place})`;
const [lineTool, colorTool, eraseTool, reshapeTool] = [tool(2), tool(3), tool(4), tool(6)];
const [undo, redo] = ["[aria-label=Undo]", "[aria-label=Redo]"];

async function timeSteps(tab, design) {
  await tab.visit("/licenses.txt", "true");
  await tab.evaluate(`localStorage.setItem("design", ${JSON.stringify(design)})`);
  const visit = () => tab.visit("/", `document.querySelectorAll(".stage .stamps.marks > path").length > 150`);
  await visit();
  const seconds = {};

  // A step that missed would be quick too, so it checks whether the design changed.
  const saved = () => tab.evaluate("localStorage.design");
  async function time(name, step, { changesDesign = true } = {}) {
    const [before, start] = [await saved(), await tab.secondsWorked()];
    await step();
    seconds[name] = await tab.secondsWorked() - start;
    assert.equal(await saved() !== before, changesDesign, `${name} missed`);
  }

  // This is where the bare ribbon crosses the middle tile's edge A.
  const [x, y] = await tab.middleOf(".stage");
  const bare = [x + 60, y + 2];
  await tab.click(colorTool);
  await time("color", () => tab.tap(bare));
  await time("undo", () => tab.click(undo));
  await time("redo", () => tab.click(redo));
  await time("wash", () => tab.tap(bare));
  await time("pan", () => tab.drag([x, y], [x - 300, y]), { changesDesign: false });
  const moved = [bare[0] - 300, bare[1]];
  await time("color after a pan", () => tab.tap(moved));

  // From here on, 299 ribbons have become 300.
  await tab.click(eraseTool);
  await time("erase", () => tab.tap(moved));
  await time("undo erase", () => tab.click(undo));
  await tab.click(lineTool);
  await time("stroke", () => tab.drag([x - 265, y + 30], [x - 245, y + 30]));
  await time("undo stroke", () => tab.click(undo));
  await time("wash after that", () => tab.tap(moved));
  await tab.click(undo);

  // This slides the end on A from 0.72 to 0.5, in nine moves.
  await tab.click(reshapeTool);
  await tab.mouse("mousePressed", moved);
  const slid = (pixels) => [moved[0] - pixels, moved[1]];
  await time("slide", async () => {
    for (let pixels = 10; pixels <= 18; pixels++) {
      await tab.mouse("mouseMoved", slid(pixels));
      await tab.drawn();
    }
  }, { changesDesign: false });
  seconds.slide /= 9;
  assert.match(await tab.evaluate(`document.querySelector("#marks-0 :last-child").getAttribute("d")`), /^M50\d 0L/);
  await time("drop", () => tab.mouse("mouseReleased", slid(18)).then(() => tab.drawn()));
  await visit();
  seconds.visit = await tab.secondsWorked();
  return seconds;
}

// A touch that's far from the view is followed twice: round itself, and toward the view.
const designs = {
  "none": coloredRibbons(0, 1),
  "27 nearby": coloredRibbons(27, 1),
  "299 nearby": coloredRibbons(299, 1),
  "299 far apart": coloredRibbons(299, 13),
};

const times = {};
for (const [name, design] of Object.entries(designs)) {
  times[name] = await withTab(process.env.SITE, (tab) => timeSteps(tab, design));
  console.log(`${name}:`, Object.entries(times[name]).map(([step, took]) => `${step} ${took.toFixed(2)}`).join(", "));
}

for (const name in times) {
  for (const step of ["color", "undo", "redo", "wash", "color after a pan", "wash after that"]) {
    const longer = times[name][step] - times.none[step];
    assert(longer <= 1, `with ${name} ribbons colored, ${step} took ${longer.toFixed(1)} s longer than with none`);
  }

  const lag = times[name].slide - times.none.slide;
  assert(lag <= 0.1, `with ${name} ribbons colored, a move of a slide took ${lag.toFixed(2)} s longer than with none`);
}
