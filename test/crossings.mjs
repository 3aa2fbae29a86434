#!/usr/bin/env node
// A line through a name reads as a strike. So this looks at the pixels where hairlines meet words.
import assert from "node:assert/strict";
import { after, test } from "node:test";
import { openBrowser } from "./support/chromium.mjs";
import { readInk } from "./support/ink.mjs";
import { showOnlyHairline, traceHairline } from "./support/pixels.mjs";
import { press } from "./support/press.mjs";

const browser = await openBrowser(process.env.SITE);
after(() => browser.close());

const devices = { "in daylight": {}, "in dark mode": { scheme: "dark" }, "on paper": { media: "print" } };

async function trace(tab, links) {
  await tab.run(showOnlyHairline, null);
  const bare = await tab.photograph();
  const found = [];
  for (const link of links) {
    await tab.run(showOnlyHairline, link);
    found.push({ link, ...(await tab.run(traceHairline, link, await tab.photograph(), bare)) });
  }
  return found;
}

for (const [where, device] of Object.entries(devices)) {
  test(`a link from Raven Crag to Eagle Nest passes behind Windy Gap, ${where}`, async (context) => {
    const tab = await browser.openTab(device);
    context.after(() => tab.close());
    const link = "Raven Crag – Eagle Nest";
    for (const labels of [["Link", "Raven Crag", "Eagle Nest"], ["Strike out", "Windy Gap"]]) {
      await tab.run(press, labels);
      assert.deepEqual(await trace(tab, [link]), [{ link, met: ["Windy Gap"], crossed: [], gaps: 0 }]);
    }

    const { names } = await tab.run(readInk);
    assert.deepEqual(names.filter((name) => name.isStruck).map((name) => name.label), ["Windy Gap"]);
  });
}
