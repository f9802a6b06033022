#!/usr/bin/env node
// Links at addresses that a page test can't open.
import assert from "node:assert/strict";
import { withPhone } from "./support/chromium.mjs";
import { storedSave } from "./support/saves.mjs";

await withPhone({}, async (phone) => {
  const address = `http://guest:rain@${phone.host}/`;
  await phone.visit(`${address}?week=7`);
  await phone.expectTexts(".this-turn", ["Week 7, Monday morning"]);
  await phone.expectTexts("[role=alert]", []);
  await phone.expect("location.search", "");
  await phone.tap("#roll");
  await phone.expectTexts(".this-turn", ["Week 7, Monday lunchtime"]);
  await phone.reload();
  await phone.expectTexts(".this-turn", ["Week 7, Monday lunchtime"]);
  await phone.expectTexts("dialog, [role=alert]", []);

  // A roll is saved at once, and a reload is quicker than waiting for the dice.
  for (let turn = 1; turn < 28; turn++) {
    await phone.evaluate(`document.querySelector(".errand:last-child").click()`);
    await phone.tap("#roll");
    await phone.expect(`JSON.parse(${storedSave}).moves.length`, turn + 1);
    await phone.reload();
  }

  await phone.expect("document.URL", address);
  await phone.evaluate("navigator.clipboard.writeText = async (text) => { window.copied = text }");
  await phone.press("Copy my week");
  await phone.expect(`copied.split("\\n").at(-1)`, `Play this week: http://${phone.host}/?week=7`);
  assert.doesNotMatch(await phone.evaluate("copied"), /guest|rain@/);

  await phone.evaluate("localStorage.clear()");
  await phone.visit(`${address}?week=seven`);
  await phone.expectTexts(".this-turn", ["Week 1, Monday morning"]);
  await phone.expectTexts("[role=alert]", ["That link is broken."]);
});

// Whatever else an address has, and whatever becomes of its link, just the query is taken out.
await withPhone({}, async (phone) => {
  const oneTurn = `{"week":1,"moves":[{"errand":"toast","throw":{"pear":6}}]}`;
  const outcomes = [
    { query: "?week=7", turn: "Week 7, Monday morning" },
    { query: "?week=7", save: oneTurn, answer: "Tear it out", turn: "Week 7, Monday morning" },
    { query: "?week=7", save: oneTurn, answer: "Keep my week", turn: "Week 1, Monday lunchtime" },
    { query: "?week=0", save: oneTurn, alert: "That link is broken.", turn: "Week 1, Monday lunchtime" },
  ];

  await phone.visit(`http://${phone.host}/`);
  for (const user of ["", "guest@", "guest:rain@", "a%40b:%3F%23%2F@"]) {
    for (const [path, fragment] of [["/", ""], ["/index.html", "#diary"], ["//", "#a?week=3"]]) {
      for (const { query, save, answer, alert, turn } of outcomes) {
        const page = `http://${user}${phone.host}${path}`;
        await phone.evaluate(save ? `${storedSave} = '${save}'` : "localStorage.clear()");
        await phone.visit(page + query + fragment);
        if (answer) await phone.press(answer);
        await phone.expect("document.URL", page + fragment);
        await phone.expectTexts("dialog, [role=alert]", alert ? [alert] : []);
        await phone.reload();
        await phone.expectTexts(".this-turn", [turn]);
        await phone.expectTexts("dialog, [role=alert]", []);
      }
    }
  }
});
