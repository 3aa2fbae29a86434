#!/usr/bin/env node
// Stet's page tests can reload a tab, but can't kill the browser. This does, to see what's on disk.
import assert from "node:assert/strict";
import { after, test } from "node:test";
import { setTimeout as sleep } from "node:timers/promises";
import { openBrowser } from "./support/chromium.mjs";
import { press } from "./support/press.mjs";

const browser = await openBrowser(process.env.SITE);
after(() => browser.close());

const readNumbers = () => [...document.querySelectorAll("output")].map((it) => it.value).join(" ");

test("an edit is still there after the browser is killed", async () => {
  const tab = await browser.openTab({ isPrivate: false });

  // Chromium puts the first change to localStorage on disk after 5 seconds, and later ones can take
  // a minute.
  await tab.run(press, ["Need more in Larch Fault"]);
  await sleep(7000);
  await tab.run(press, ["Need fewer in Mirror Lake"]);
  await sleep(3000);
  await browser.crashAndRestart();

  // What's recovered may come a moment after the page opens.
  const reopened = await browser.openTab({ isPrivate: false });
  const deadline = Date.now() + 10_000;
  while ((await reopened.run(readNumbers)) !== "3 4 2" && Date.now() < deadline) await sleep(50);
  assert.equal(await reopened.run(readNumbers), "3 4 2");
});
