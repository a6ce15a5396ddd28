// What the scripts do and see on the page.
import { setTimeout as sleep } from "node:timers/promises";
import { until } from "./chromium.mjs";

// This runs in the page. It gives the words, and each canvas's average color in squares of 8 pixels.
function look() {
  const canvases = [...document.querySelectorAll("canvas")].map((canvas) => {
    // Chromium takes a canvas off the GPU if it's read directly.
    const { width, height } = canvas;
    const copy = new OffscreenCanvas(width, height).getContext("2d");

    // A pixel that's all but clear may have any color, so the copy is made on magenta.
    copy.fillStyle = "magenta";
    copy.fillRect(0, 0, width, height);
    copy.drawImage(canvas, 0, 0);
    const pixels = copy.getImageData(0, 0, width, height).data;
    const across = Math.ceil(width / 8);
    const sums = new Uint16Array(across * Math.ceil(height / 8) * 4);
    for (let y = 0, at = 0; y < height; y++) {
      for (let x = 0; x < width; x++) {
        const square = ((y >> 3) * across + (x >> 3)) * 4;
        for (let channel = 0; channel < 4; channel++) sums[square + channel] += pixels[at++];
      }
    }

    return [canvas.id, [...sums.map((sum) => sum / 64)]];
  });

  return { words: document.body.innerText, canvases: Object.fromEntries(canvases) };
}

// The parts in which two pictures differ. Even with no restart, the GPU may paint the same glass
// differently by 1 in 255, and a few pixels by more.
export function differences(a, b) {
  const isAlike = (x, y) => x.length === y?.length && x.every((it, i) => Math.abs(it - y[i]) <= 2);
  const ids = Object.keys(a.canvases).filter((id) => !isAlike(a.canvases[id], b.canvases[id]));
  return a.words === b.words ? ids : [...ids, "words"];
}

const isWiped = (page) =>
  page.run(() => document.querySelector("#bench").getContext("2d").isContextLost());

export const poured = (page) =>
  until("the glass is poured", () => page.run(() => !!document.querySelector(".totals")));

// What the page shows, once it has glass and canvases, and nothing is changing.
export async function picture(page) {
  await poured(page);
  await until("the canvases are given back", async () => !(await isWiped(page)));
  let latest;
  await until("the page is still", async () => {
    const earlier = latest;
    await page.run(() => new Promise((drawn) => requestAnimationFrame(() => setTimeout(drawn))));
    await sleep(200);
    latest = await page.run(look);
    return earlier && differences(latest, earlier).length === 0;
  });

  return latest;
}

export const shows = (page, what, wanted) =>
  until(`the page shows ${what}`, async () => {
    return !(await isWiped(page)) && differences(wanted, await page.run(look)).length === 0;
  });

// Ends the GPU process, and waits until the browser has wiped the bench.
export async function endGpuProcess(page) {
  await page.run(() => {
    window.wasWiped = false;
    document.querySelector("#bench").addEventListener("contextlost", () => (window.wasWiped = true));
  });

  await page.command("Browser.crashGpuProcess");
  await until("the bench is wiped", () => page.run(() => window.wasWiped));
}
