#!/usr/bin/env node
// Bold and fading are the page's answer. Stet's page tests see only the classes that ask for them,
// so this opens the built site in Chromium and checks what the style sheets make of those.
import assert from "node:assert/strict";
import { after, test } from "node:test";
import { openBrowser } from "./support/chromium.mjs";
import { findLostWords, readInk } from "./support/ink.mjs";
import { press } from "./support/press.mjs";

const browser = await openBrowser(process.env.SITE);
after(() => browser.close());

const devices = {
  "in daylight": {},
  "in dark mode": { scheme: "dark" },
  "on a phone": { width: 390 },
  "on paper": { media: "print" },
};

// The check is given `inkAfter(...labels)`, which presses those and then reads the page.
function testOn(device, title, check) {
  test(title, async (context) => {
    const tab = await browser.openTab(device);
    context.after(() => tab.close());
    await check(async (...labels) => {
      await tab.run(press, labels);
      return tab.run(readInk);
    });
  });
}

function testOnEachDevice(title, check) {
  for (const [where, device] of Object.entries(devices)) testOn(device, `${title}, ${where}`, check);
}

// Expects that exactly the marks with these labels have a look.
function only(marks, hasLook, labels) {
  assert.ok(marks.length > 0, "Nothing is drawn.");
  assert.deepEqual(marks.filter(hasLook).map((mark) => mark.label), labels);
}

const bold = (mark) => mark.isBold;
const struck = (mark) => mark.isStruck;
const red = (mark) => mark.hue === "red";
const paler = (mark) => mark.strength < 1;
const faded = (mark) => 0.15 <= mark.strength && mark.strength <= 0.4;

const relays = [
  "High Camp", "Raven Crag", "Windy Gap", "Sawmill", "Signal Peak", "Ferry Hill", "Eagle Nest", "Quarry",
];
const areas = ["Cinder Caldera", "Larch Fault", "Mirror Lake"];
const behindSawmill = [
  "High Camp", "Raven Crag", "Windy Gap", "Fumarole", "Obsidian", "North Rim", "Pumice Flat",
];

testOnEachDevice("the sheet has only legible names and hairlines", async (inkAfter) => {
  const { names, captions, lines, otherShapes } = await inkAfter();
  assert.deepEqual([names.length, lines.length, otherShapes], [26, 29, 0]);
  only([...names, ...captions], (mark) => mark.contrast < 4.5 || mark.size < 11, []);
  only(lines, (line) => !(line.contrast >= 3 && 0.4 <= line.width && line.width <= 1), []);
  only([...names, ...captions, ...lines], (mark) => paler(mark) || mark.hue !== "gray", []);
  only(names, (name) => !name.isItalic, [...areas, "Observatory", ...relays]);
});

testOnEachDevice("a weak relay is bold and large until a trial link mends it", async (inkAfter) => {
  const { names, margin } = await inkAfter();
  const usualSize = names.find((name) => name.label === "Quarry").size;
  only(names, bold, ["Sawmill"]);
  only(names, (name) => name.size > usualSize, ["Sawmill"]);
  only(margin, bold, ["Sawmill"]);

  const mended = await inkAfter("Trial link", "Raven Crag", "Inlet");
  only(mended.names, bold, []);
  only(mended.lines, (line) => line.pattern === "dashed", ["Raven Crag – Inlet"]);
  only(mended.lines, (line) => line.hue === "blue" && line.contrast >= 3, ["Raven Crag – Inlet"]);
});

// A ring's shape shows without its color, as on a printer that has only black.
testOnEachDevice("the trial link's names are ringed for as long as it's on trial", async (inkAfter) => {
  const { rings } = await inkAfter("Strike out Sawmill", "Trial link", "Pumice Flat", "Ash Creek");
  only(rings, () => true, ["Pumice Flat", "Ash Creek"]);
  only(rings, (ring) => ring.isFilled || ring.hue !== "blue" || ring.contrast < 4.5 || ring.width > 1, []);
  only((await inkAfter("Windy Gap", "Signal Peak")).rings, () => true, ["Windy Gap", "Signal Peak"]);
  assert.deepEqual((await inkAfter("Make it permanent")).rings, []);
});

testOnEachDevice("a struck relay fades what's behind it until it's restored", async (inkAfter) => {
  const before = await inkAfter();
  const { names, lines, margin } = await inkAfter("Strike out Sawmill");
  only(names, struck, ["Sawmill"]);
  only(names, bold, ["Sawmill", "Ferry Hill"]);
  only(names, faded, behindSawmill);
  only(names, paler, behindSawmill);
  assert.deepEqual([lines.filter(faded).length, lines.filter(paler).length], [12, 12]);
  only(names, red, ["Cinder Caldera"]);
  only(names, (name) => !faded(name) && name.contrast < 4.5, []);
  only(margin, red, ["Too few stations are reporting from Cinder Caldera.", "Cinder Caldera"]);
  only(margin, struck, ["Sawmill"]);
  assert.deepEqual(await inkAfter("Restore Sawmill"), before);
});

testOnEachDevice("a name that's picked still looks struck or cut off", async (inkAfter) => {
  await inkAfter("Strike out Sawmill");
  for (const tool of ["Select", "Link", "Trial link"]) {
    for (const picked of ["Sawmill", "Obsidian"]) {
      const { names } = await inkAfter(tool, picked);
      only(names, struck, ["Sawmill"]);
      only(names, bold, ["Sawmill", "Ferry Hill"]);
      only(names, (name) => name.strength <= 0.7, behindSawmill);
    }
  }
});

testOnEachDevice("a struck link is dotted, even if it's on trial", async (inkAfter) => {
  const links = ["Quarry – Old Mine", "Raven Crag – Inlet"];
  const { lines } = await inkAfter("Trial link", "Raven Crag", "Inlet", "Strike out", ...links);
  only(lines, (line) => line.pattern === "dotted" && line.contrast >= 3, links);
});

testOnEachDevice("the selected station's route stands out from the other links", async (inkAfter) => {
  const usual = (await inkAfter()).lines[0];
  const { lines } = await inkAfter("Old Mine");
  only(lines, (line) => line.contrast > usual.contrast, ["Observatory – Quarry", "Quarry – Old Mine"]);
});

testOn({}, "a hairline is drawn finer as the sheet is zoomed, so that it stays one", async (inkAfter) => {
  const usual = (await inkAfter()).lines[0];
  const { lines } = await inkAfter("Zoom in");
  only(lines, (line) => line.width >= usual.width, []);
});

testOn({}, "the legend is lettered as the sheet is", async (inkAfter) => {
  const { legend } = await inkAfter();
  only(legend, (entry) => entry.isItalic, ["Station"]);
  only(legend, bold, ["Weak relay"]);
  only(legend, struck, ["Failed"]);
  only(legend, paler, ["Cut off"]);
});

// Stet's page tests skip the glide.
test("a name that takes the focus while the sheet is gliding ends up in the window", async (context) => {
  const tab = await browser.openTab({ width: 800 });
  context.after(() => tab.close());
  await tab.run(press, ["Zoom in", "Zoom in"]);
  for (const step of ["focus", "blur", "focus"]) {
    await tab.run((it) => document.querySelector("[aria-label=Spillway]")[it](), step);
    await tab.run(() => new Promise(requestAnimationFrame));
  }

  await tab.run(press, []);
  const box = await tab.run(() => document.activeElement.getBoundingClientRect().toJSON());
  assert.ok(0 <= box.top && box.bottom <= 800, `Spillway is ${box.top} pixels from the top.`);
});

test("the diagram is printed, at a size that can be read", async (context) => {
  const tab = await browser.openTab({ media: "print" });
  context.after(() => tab.close());
  const width = await tab.run(() => document.querySelector("#sheet").getBoundingClientRect().width);
  assert.ok(width >= 600, `The diagram is ${width} pixels wide.`);
});

// Each is a way that the page may have been left when it's printed.
const beforePrinting = [
  [],
  ["Zoom in", "Zoom in"],
  ["Need more in Mirror Lake"],
  ["Need more in Mirror Lake", "Need more in Mirror Lake"],
  ["Trial link", "Windy Gap", "Signal Peak"],
  ["Strike out Sawmill", "Suggestions", "Try Raven Crag – Inlet", "Quarry"],
  ["Suggestions", "Show more", "Rule out Raven Crag – Inlet", "Fumarole", "Passes data on", "Can take the spare radio"],
];

for (const [where, screen] of Object.entries({ "a desk": {}, "a phone": { width: 390 } })) {
  test(`every word of the sheet and the margin is printed from ${where}`, async (context) => {
    for (const labels of beforePrinting) {
      const tab = await browser.openTab(screen);
      context.after(() => tab.close());
      await tab.run(press, labels);
      for (const width of [720, 1050]) { // A4, upright and on its side
        await tab.showOn({ media: "print", width });
        const lost = await tab.run(findLostWords);
        assert.deepEqual(lost, [], `After [${labels}], ${lost.length} are lost, such as "${lost[0]}".`);
      }
    }
  });
}
