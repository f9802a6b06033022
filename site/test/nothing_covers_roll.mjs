#!/usr/bin/env node
// Whatever the page is saying, in any window and however far it's scrolled, Hint and Roll are on top.
import assert from "node:assert/strict";
import { withPhone } from "./support/chromium.mjs";
import { damagedSaveOf, saveOf, storedSave } from "./support/saves.mjs";

const windows = [[320, 568], [390, 800], [667, 375], [844, 390], [768, 1024], [1280, 500], [1280, 720]];

// This runs in the page. It gives the text of whatever lies over any part of either button.
function findCovers() {
  const covers = new Set(), start = scrollY;
  for (let top = 0; top < document.documentElement.scrollHeight; top += 16) {
    scrollTo({ top, behavior: "instant" });
    for (const button of document.querySelectorAll("#hint, #roll")) {
      const box = button.getBoundingClientRect();
      for (const x of [box.left + 8, box.left + box.width / 2, box.right - 8]) {
        for (const y of [box.top + 4, box.bottom - 4]) {
          const found = document.elementFromPoint(x, y);
          if (found && !button.contains(found)) covers.add(found.textContent);
        }
      }
    }
  }

  scrollTo({ top: start, behavior: "instant" });
  return [...covers];
}

const damaged = damagedSaveOf(20);
const faults = [];

await withPhone({}, async (phone) => {
  const store = (text) => phone.evaluate(`${storedSave} = \`${text}\``);
  const visit = (query) => phone.visit(`http://${phone.host}/${query}`);

  // What the page can say, and how to make it say that. With a long diary, Roll can scroll to the top.
  const messages = {
    "Your save was damaged.": () => store(damaged).then(() => visit("")),
    "That link is broken.": () => visit("?week=seven"),
    "Your changes couldn't be saved on this device.": async () => {
      await phone.evaluate(`for (let size = 1 << 23; size >= 1; size >>= 1) {
        try { localStorage["filler " + size] = "x".repeat(size) } catch {}
      }`);
      await visit("?week=7");
    },
    "Another tab has moved the week on": async () => {
      await store(saveOf(1));
      await visit("?week=7");
      await store(saveOf(2));
      await phone.press("Tear it out");
    },
    "Something went wrong.": async () => {
      await phone.evaluate("crypto.getRandomValues = null");
      await phone.evaluate(`document.querySelector("#roll").click()`);
    },
  };

  async function lookForCovers() {
    await phone.expect(`document.querySelectorAll("#hint, #roll, dialog").length`, 2);
    for (const [width, height] of windows) {
      await phone.resize(width, height);
      const covers = await phone.evaluate(`(${findCovers})()`);
      if (covers.length > 0) faults.push(`${width} by ${height}: ${covers[0]}`);
    }

    await phone.evaluate("localStorage.clear()");
    await visit("");
  }

  await visit("");
  for (const [message, bringOn] of Object.entries(messages)) {
    await bringOn();
    await phone.expect(`document.body.innerText.includes("${message}")`, true);
    await lookForCovers();
  }

  // A reload keeps the page's place, but Roll mustn't then hide the news that turns were lost.
  for (const [width, height] of windows) {
    await phone.resize(width, height);
    await store(saveOf(20));
    await visit("");
    await phone.evaluate(`scrollTo(0, 1e6); scrollBy(0, document.querySelector("#roll").getBoundingClientRect().y)`);
    await store(damaged);
    await phone.reload();
    await phone.expect(`{
      const notice = document.querySelector("#damage-notice"), box = notice.getBoundingClientRect();
      notice.contains(document.elementFromPoint(box.right - 40, box.y + box.height / 2));
    }`, true);
  }

  // What's said about a postcard could outlast the ending.
  await store(saveOf(28));
  await visit("");
  await phone.press("Copy my week");
  await phone.expect(`document.querySelector(".toast") != null`, true);
  await phone.press("Start week 2");
  await phone.press("Tear it out");
  await lookForCovers();
});

assert.deepEqual(faults, []);
