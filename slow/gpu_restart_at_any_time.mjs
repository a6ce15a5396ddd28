#!/usr/bin/env node
// Whenever the graphics restart, the page ends up as a reload would draw it. That covers every
// canvas, on the page or not, without naming any.
import assert from "node:assert/strict";
import { setTimeout as sleep } from "node:timers/promises";
import { gpuFlags, until, withPage } from "../test/support/chromium.mjs";
import { differences, endGpuProcess, picture, poured } from "../test/support/player.mjs";

const isHidden = (page) => page.run(() => document.hidden);

// `setUp` does what a reload forgets, and `disturb` ends the GPU process.
const times = [
  {
    name: "during a trade, with chalk on the bench, and no GPU",
    flags: [],
    async setUp(page) {
      for (const key of ["h", "t", "n"]) await page.press(key);
    },
    disturb: endGpuProcess,
  },
  {
    name: "while new glass is being poured",
    async disturb(page) {
      await page.click("New glass");
      await endGpuProcess(page);
    },
  },
  {
    name: "with a move and a sunset before the canvases are given back",
    async disturb(page) {
      await endGpuProcess(page);
      await page.press("e");
      await page.click("See it at sunset");
      await picture(page);
      await page.click("Back to the bench");
      await page.click("Undo");
      await page.click("Chapel");
    },
  },
  {
    name: "in a tab that's hidden",
    setUp: (page) => page.click("See it at sunset"),
    async disturb(page) {
      await page.command("Target.createTarget", { url: "about:blank" });
      await until("the tab is hidden", () => isHidden(page));
      await page.command("Browser.crashGpuProcess");
      await sleep(2000);
      await page.command("Target.activateTarget", { targetId: page.targetId });
      await until("the tab shows", async () => !(await isHidden(page)));
    },
  },
  {
    name: "so often that Chromium gives up on the GPU",
    setUp: (page) => page.click("See it at sunset"),
    async disturb(page) {
      for (let count = 0; count < 3; count++) {
        await endGpuProcess(page);
        await picture(page);
      }
    },
  },
];

for (const { name, flags = gpuFlags, setUp, disturb } of times) {
  await withPage(flags, async (page) => {
    await poured(page);
    await setUp?.(page);
    await picture(page);
    await disturb(page);
    const afterRestart = await picture(page);

    await page.reload();
    await poured(page);
    await setUp?.(page);
    const wrong = differences(await picture(page), afterRestart);
    assert.deepEqual(wrong, [], `Wrong after a restart ${name}: ${wrong.join(", ")}`);
  });
}
