#!/usr/bin/env node
// Opens the built site in a Chromium that's set to block all site data. A page test can fill the
// browser's storage, but can't have it refused.
import { sleep, withTab } from "./helpers/chromium.mjs";

const blocked = { profile: { default_content_setting_values: { cookies: 2 } } };
const warning = ["This browser can't keep prints. Download any that you want to keep."];

await withTab(async (tab) => {
  await tab.visit("/");
  await tab.expectTexts(".trouble", warning);
  await tab.click("Press a print");
  await tab.download(1);

  // The print and the line are both still there once the save has failed.
  await sleep(1000);
  await tab.expectTexts(".pinned", ["1"]);
  await tab.expectTexts(".trouble", warning);
}, { preferences: blocked });
