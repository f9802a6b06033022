#!/usr/bin/env node
// A phone whose settings let no site keep data says that it can't save, and plays on.
import { withPhone } from "./support/chromium.mjs";

const blocked = { profile: { default_content_setting_values: { cookies: 2 } } };
const unsaved = "Your changes couldn't be saved on this device.";

await withPhone(blocked, async (phone) => {
  await phone.visit(`http://${phone.host}/?week=7`);
  await phone.expect("try { localStorage } catch (error) { error.name }", "SecurityError");
  await phone.expect(`document.body.innerText.includes("${unsaved}")`, true);
  await phone.tap("#roll");
  await phone.expectTexts(".this-turn", ["Week 7, Monday lunchtime"]);
  await phone.tap("#hint");
  await phone.expect(`document.querySelector("#hint-sentence").innerText != ""`, true);
  await phone.expect(`document.body.innerText.includes("${unsaved}")`, true);
});
