#!/usr/bin/env node
// After the GPU process ends, every picture comes back by itself, and the work is as it was.
import assert from "node:assert/strict";
import { gpuFlags, withPage } from "./support/chromium.mjs";
import { endGpuProcess, picture, poured, shows } from "./support/player.mjs";

await withPage(gpuFlags, async (page) => {
  await poured(page);
  await page.click("Chapel");
  const chapel = await picture(page);
  await page.click("See it at sunset");
  const sunset = await picture(page);
  await page.click("Back to the bench");
  await page.click("Abbey");
  await picture(page);

  const marks = () => page.run(() => document.querySelector(".panel").textContent);
  const isUndoOff = () => page.run(() => document.querySelector("[aria-label=Undo]").disabled);
  const inRows = await marks();
  await page.press("e");
  const turned = await picture(page);
  assert.notEqual(await marks(), inRows);

  await endGpuProcess(page);
  await shows(page, "the abbey as it was", turned);
  await page.click("Undo");
  await picture(page);
  assert.equal(await marks(), inRows);
  assert.ok(await isUndoOff());

  await page.click("Chapel");
  await shows(page, "the chapel's glass", chapel);
  await page.click("See it at sunset");
  await shows(page, "a sunset that's opened afterward", sunset);
  await endGpuProcess(page);
  await shows(page, "the sunset that was open", sunset);
});
