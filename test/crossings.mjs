#!/usr/bin/env node
// A line through a name reads as a strike. So this looks at the pixels where hairlines meet words.
import assert from "node:assert/strict";
import { after, test } from "node:test";
import { openBrowser } from "./support/chromium.mjs";
import { readInk } from "./support/ink.mjs";
import { showOnlyHairline, traceHairline } from "./support/pixels.mjs";
import { press } from "./support/press.mjs";

const browser = await openBrowser(process.env.SITE);
after(() => browser.close());

const devices = { "in daylight": {}, "in dark mode": { scheme: "dark" }, "on paper": { media: "print" } };

const putRelay = "Put a relay on it";

// Expects that these hairlines cross no words and have no gaps. Returns the words that they meet.
async function expectClean(tab, links, setting = {}) {
  const allMet = [];
  for (const link of links) {
    await tab.run(showOnlyHairline, link);
    const { met, crossed, gaps } = await tab.run(traceHairline, link, await tab.photograph());
    assert.deepEqual({ ...setting, link, crossed, gaps }, { ...setting, link, crossed: [], gaps: 0 });
    allMet.push(...met);
  }
  return allMet;
}

const allLinks = async (tab) => (await tab.run(readInk)).lines.map((line) => line.label);

for (const [where, device] of Object.entries(devices)) {
  test(`a link from Raven Crag to Eagle Nest passes behind Windy Gap, ${where}`, async (context) => {
    const tab = await browser.openTab(device);
    context.after(() => tab.close());
    const link = "Raven Crag – Eagle Nest";
    for (const labels of [["Link", "Raven Crag", "Eagle Nest"], ["Strike out", "Windy Gap"]]) {
      await tab.run(press, labels);
      assert.deepEqual(await expectClean(tab, [link]), ["Windy Gap"]);
    }

    const { names } = await tab.run(readInk);
    assert.deepEqual(names.filter((name) => name.isStruck).map((name) => name.label), ["Windy Gap"]);
  });

  test(`a new relay's links pass behind their own names, and show between them, ${where}`, async (context) => {
    const tab = await browser.openTab(device);
    context.after(() => tab.close());
    await tab.run(press, ["Signal Peak – Deer Lick", putRelay, "Raven Crag – Fumarole", putRelay, "Select"]);
    const links = ["Signal Peak – Relay 1", "Deer Lick – Relay 1", "Raven Crag – Relay 2", "Fumarole – Relay 2"];
    await expectClean(tab, links);

    const struck = async () => (await tab.run(readInk)).names.filter((it) => it.isStruck).map((it) => it.label);
    assert.deepEqual(await struck(), []);
    await tab.run(press, ["Strike out", "Relay 1"]);
    assert.deepEqual(await struck(), ["Relay 1"]);
  });
}

// A network's file, with its names strewn at random. Every fourth site lies on the one before it,
// so that their link has no room of its own.
function strewnNetwork(seed) {
  const below = (limit) => (seed = (seed * 48271) % 2147483647) % limit;
  const anywhere = () => ({ x: 150 + below(700), y: 100 + below(500) });
  const sites = [[0, { name: "Base", role: "center", at: anywhere() }]], links = [];
  for (let id = 1; id <= 12; id++) {
    const low = id % 4 === 0 ? id - 1 : below(id);
    const beside = { x: sites[low][1].at.x + 20, y: sites[low][1].at.y + 15 };
    const [name, role] = id % 2 ? [`Big Top ${id}`, "relay"] : [`Ñandú ${id}`, { station: below(2) }];
    sites.push([id, { name, role, at: id % 4 === 0 ? beside : anywhere() }]);
    links.push({ low, high: id });
  }

  const areas = ["Long Vale", "Tarn"].map((name, id) => [id, { name, needed: 3, at: anywhere() }]);
  return { diagram: { sites, areas, links }, struck: [{ site: 3 }] };
}

async function openFile(network) {
  const [field, chosen] = [document.querySelector("#file"), new DataTransfer()];
  chosen.items.add(new File([JSON.stringify(network)], "network.json"));
  field.files = chosen.files;
  field.dispatchEvent(new Event("change", { bubbles: true }));
  while (field.isConnected) await new Promise(requestAnimationFrame);
}

// The words that are lettered in each way.
const readKinds = () =>
  [".center", ".relay", ".weak", ".station", ".area", ".faded", ".struck"]
    .map((kind) => `${kind} .name`)
    .concat(".station .caption", ".area .caption")
    .map((kind) => [kind, [...document.querySelectorAll(kind)].map((node) => node.textContent)]);

test("any hairline is hidden behind words, and nowhere else", async (context) => {
  const kindsMet = new Set();
  for (let seed = 1; seed <= 6; seed++) {
    const tab = await browser.openTab(Object.values(devices)[seed % 3]);
    context.after(() => tab.close());
    await tab.run(openFile, strewnNetwork(seed));
    await tab.run(press, ["Select"]);
    const kinds = await tab.run(readKinds);
    const met = await expectClean(tab, await allLinks(tab), { seed });
    for (const [kind, words] of kinds) if (words.some((it) => met.includes(it))) kindsMet.add(kind);
  }

  assert.equal(kindsMet.size, 9, `Hairlines met only ${[...kindsMet]}.`);
});

test("whichever of the sample's links takes a relay, no word is crossed and no gap is bare", async (context) => {
  const tab = await browser.openTab({});
  context.after(() => tab.close());
  for (const label of await allLinks(tab)) {
    await tab.run(press, [label, putRelay, "Select"]);
    await expectClean(tab, label.split(" – ").map((end) => `${end} – Relay 1`));
    await tab.run(press, ["Undo"]);
  }
});

// Pairs of long names side by side, which go from overlapping to well apart.
function longNames() {
  const sites = [[0, { name: "Base", role: "center", at: { x: 900, y: 50 } }]], links = [];
  for (let row = 1; row <= 12; row++) {
    for (const [id, x] of [[2 * row - 1, 200], [2 * row, 400 + 6 * row]]) {
      sites.push([id, { name: `Old Mine Upper Adit Vault ${id}`, role: "relay", at: { x, y: 50 * row } }]);
    }
    links.push({ low: 2 * row - 1, high: 2 * row });
  }
  return { diagram: { sites, areas: [], links }, struck: [] };
}

test("a hairline shows in even a narrow gap between long names", async (context) => {
  const tab = await browser.openTab({});
  context.after(() => tab.close());
  await tab.run(openFile, longNames());
  await tab.run(press, ["Select"]);
  await expectClean(tab, await allLinks(tab));
});
