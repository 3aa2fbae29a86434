#!/usr/bin/env node
// Stet's page tests keep their taps a second apart, so this makes double taps in Chromium itself.
import assert from "node:assert/strict";
import { after, test } from "node:test";
import { openBrowser } from "./support/chromium.mjs";
import { press } from "./support/press.mjs";

const browser = await openBrowser(process.env.SITE);
after(() => browser.close());

// Returns the button's middle. At the top of the window, the page has to scroll to the new name.
function scrollToButton(label, isAtTop) {
  const button = [...document.querySelectorAll("button")].find((node) => node.textContent === label);
  if (isAtTop) {
    document.body.style.paddingBottom = "100vh";
    button.scrollIntoView();
  }

  const box = button.getBoundingClientRect();
  return [box.x + box.width / 2, box.y + box.height / 2];
}

const readPage = () => ({
  words: document.body.innerText,
  focus: document.activeElement.ariaLabel,
  selected: document.querySelector(".selected .name")?.textContent,
  unticked: document.querySelectorAll("[type=checkbox]:not(:checked)").length,
});

// Each tap is how far to the right of the button's middle it lands, and when.
async function tapAndType({ before, button, isAtTop = false }, taps) {
  const tab = await browser.openTab({ width: 390 });
  await tab.run(press, before);
  const [x, y] = await tab.run(scrollToButton, button, isAtTop);
  await tab.tap(...taps.map(([right, time]) => [x + right, y, time]));
  await tab.type("Big Hill");
  await tab.run(press, []);
  const page = await tab.run(readPage);
  await tab.close();
  return page;
}

const [onLink, anywhere] = ["Put a relay on it", "Put it anywhere"];
const settings = [
  { before: ["Quarry – Old Mine"], button: onLink },
  { before: ["Observatory – Signal Peak"], button: onLink },
  { before: ["Quarry – Old Mine"], button: onLink, isAtTop: true },
  { before: ["+ Station"], button: anywhere },
  { before: ["+ Relay"], button: anywhere },
  { before: ["+ Area"], button: anywhere },
];

for (const setting of settings) {
  test(`a double tap does what a single one does, given ${JSON.stringify(setting)}`, async () => {
    const single = await tapAndType(setting, [[0, 0]]);
    assert.equal(single.selected, "Big Hill");
    for (const second of [[0, 120], [-22, 400]]) {
      assert.deepEqual(await tapAndType(setting, [[0, 0], second]), single);
    }
  });
}

test("a tap in the same place after a pause takes the focus from the name", async () => {
  const { selected } = await tapAndType(settings[0], [[0, 0], [0, 900]]);
  assert.notEqual(selected, "Big Hill");
});
