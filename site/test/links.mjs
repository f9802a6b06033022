#!/usr/bin/env node
// Links at addresses that a page test can't open.
import assert from "node:assert/strict";
import { withPhone } from "./support/chromium.mjs";

await withPhone({}, async (phone) => {
  const address = `http://guest:rain@${phone.host}/`;
  await phone.visit(`${address}?week=7`);
  await phone.expectTexts(".this-turn", ["Week 7, Monday morning"]);
  await phone.expectTexts("[role=alert]", []);
  await phone.expect("location.search", "");
  await phone.tap("#roll");
  await phone.expectTexts(".this-turn", ["Week 7, Monday lunchtime"]);
  await phone.reload();
  await phone.expectTexts(".this-turn", ["Week 7, Monday lunchtime"]);
  await phone.expectTexts("dialog, [role=alert]", []);

  // A roll is saved at once, and a reload is quicker than waiting for the dice.
  for (let turn = 1; turn < 28; turn++) {
    await phone.evaluate(`document.querySelector(".errand:last-child").click()`);
    await phone.tap("#roll");
    await phone.expect(`JSON.parse(localStorage["use-up-the-bad-luck"]).moves.length`, turn + 1);
    await phone.reload();
  }

  await phone.expect("document.URL", address);
  await phone.evaluate("navigator.clipboard.writeText = async (text) => { window.copied = text }");
  await phone.press("Copy my week");
  await phone.expect(`copied.split("\\n").at(-1)`, `Play this week: http://${phone.host}/?week=7`);
  assert.doesNotMatch(await phone.evaluate("copied"), /guest|rain@/);

  await phone.evaluate("localStorage.clear()");
  await phone.visit(`${address}?week=seven`);
  await phone.expectTexts(".this-turn", ["Week 1, Monday morning"]);
  await phone.expectTexts("[role=alert]", ["That link is broken."]);
});
