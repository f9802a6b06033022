#!/usr/bin/env node
// A browser that won't copy the postcard says so, and the finished week stays until a yes.
import { withPhone } from "./support/chromium.mjs";
import { saveOf, storedSave } from "./support/saves.mjs";

await withPhone({}, async (phone) => {
  await phone.visit(`http://${phone.host}/`);
  await phone.evaluate(`${storedSave} = '${saveOf(28)}'`);
  await phone.reload();
  await phone.evaluate(`navigator.clipboard.writeText = async () => {
    throw new DOMException("Write permission denied.", "NotAllowedError");
  }`);
  await phone.press("Copy my week");
  await phone.expectTexts(".toast span", ["This browser wouldn't copy it."]);

  await phone.press("Start week 2");
  await phone.expectTexts("dialog :is(h2, p)", [
    "Start week 2?",
    "This week's diary is torn out to make room, so read it first.",
  ]);
  await phone.press("Not yet");
  await phone.expectTexts("dialog, .this-turn", ["Week 1 is over"]);
  await phone.expect(storedSave, saveOf(28));
});
