#!/usr/bin/env node
// Plays the built site with forced colors on, which a page test can't do.
import assert from "node:assert/strict";
import { openSite } from "./support/chromium.mjs";

const themes = ["light", "dark"];
const tab = await openSite();

// Each of these has to look just as it usually does, pixel for pixel, in either theme.
async function expectUnchanged(selectors) {
  for (const selector of selectors) {
    await tab.forceColors(null);
    const usual = await tab.picture(selector);
    for (const theme of themes) {
      await tab.forceColors(theme);
      assert.ok((await tab.picture(selector)) === usual, `${selector} changes in the ${theme} theme`);
    }
  }
}

try {
  await tab.click("Lazy Lou");
  await tab.click("Play against Lou");
  await tab.click("Pick door 7");
  await tab.waitFor("li .passed", "li .paused", "li :is(.glanced_left, .glanced_right)", ".goat");
  await expectUnchanged([".notes", ".ladder"]);

  await tab.click("Switch to door");
  await tab.click("See the replay");
  await tab.waitFor(".ribbon.prized", ".ribbon.chosen:not(.prized)", ".offer.best");
  await expectUnchanged([".evidence", ".key", ".timing svg"]);
} finally {
  await tab.close();
}
