#!/usr/bin/env node
// Plays the built site with forced colors on, which a page test can't do.
import assert from "node:assert/strict";
import { openSite } from "./support/chromium.mjs";

const themes = ["light", "dark"];
const tab = await openSite();

// Each of these has to look just as it usually does, pixel for pixel, in either theme.
async function expectUnchanged(selectors) {
  for (const selector of selectors) {
    await tab.forceColors(null);
    const usual = await tab.picture(selector);
    for (const theme of themes) {
      await tab.forceColors(theme);
      assert.ok((await tab.picture(selector)) === usual, `${selector} changes in the ${theme} theme`);
    }
  }
}

// This runs in the page. It lists what's told by color alone, which is each graph and each patch of
// color that has no words, with the color that it's drawn on. The stage paints its own backdrop.
function wordlessColors() {
  const fill = (element, part) => getComputedStyle(element, part).backgroundColor;
  const isClear = (color) => /^rgba\(.*, 0\)$/.test(color);
  const backdrop = (element) =>
    element === null ? "" : isClear(fill(element)) ? backdrop(element.parentElement) : fill(element);

  return [...document.querySelectorAll("main :not(input)")].flatMap((element) => {
    const name = `<${element.localName} class="${element.getAttribute("class") ?? ""}">`;
    if (element.matches("svg[role=img]:not(.theater)")) return `${name} on ${backdrop(element)}`;
    if (element.matches(":empty") && !isClear(fill(element))) {
      return `${name} ${fill(element)} on ${backdrop(element.parentElement)}`;
    }

    const hasDot = getComputedStyle(element, "::before").content === '""';
    return hasDot ? `${name}::before ${fill(element, "::before")}` : [];
  });
}

async function expectNoColorLost() {
  await tab.forceColors(null);
  const usual = await tab.run(wordlessColors);
  for (const theme of themes) {
    await tab.forceColors(theme);
    assert.deepEqual(await tab.run(wordlessColors), usual);
  }
}

try {
  await tab.click("Lazy Lou");
  await expectNoColorLost();
  await tab.click("Play against Lou");
  await expectNoColorLost();
  await tab.click("Pick door 7");
  await tab.waitFor("li .passed", "li .paused", "li :is(.glanced_left, .glanced_right)", ".goat");
  await expectNoColorLost();
  await expectUnchanged([".notes", ".ladder"]);

  await tab.click("Switch to door");
  await tab.click("See the replay");
  await tab.waitFor(".ribbon.prized", ".ribbon.chosen:not(.prized)", ".offer.best");
  await expectNoColorLost();
  await expectUnchanged([".odds", ".evidence", ".key", ".timing svg"]);

  for (let round = 2; round <= 5; round++) {
    for (const words of ["Next round", "Pick door 1", "Stay with door 1"]) await tab.click(words);
  }

  await tab.click("Final score");
  await expectNoColorLost();
} finally {
  await tab.close();
}
