"""What the scripts do and see on the page."""
import time

from .chromium import until

# The page's words, and each canvas's average color in squares of 8 pixels.
LOOK = """({
  words: document.body.innerText,
  canvases: Object.fromEntries([...document.querySelectorAll("canvas")].map(canvas => {
    // Chromium takes a canvas off the GPU if it's read directly.
    const { width, height } = canvas;
    const copy = new OffscreenCanvas(width, height).getContext("2d");

    // A pixel that's all but clear may have any color, so the copy is made on magenta.
    copy.fillStyle = "magenta";
    copy.fillRect(0, 0, width, height);
    copy.drawImage(canvas, 0, 0);
    const pixels = copy.getImageData(0, 0, width, height).data;
    const across = Math.ceil(width / 8);
    const sums = new Uint16Array(across * Math.ceil(height / 8) * 4);
    for (let y = 0, at = 0; y < height; y++) {
      for (let x = 0; x < width; x++) {
        const square = ((y >> 3) * across + (x >> 3)) * 4;
        for (let channel = 0; channel < 4; channel++) sums[square + channel] += pixels[at++];
      }
    }

    return [canvas.id, [...sums.map(sum => sum / 64)]];
  })),
})"""


# Even with no restart, the GPU may paint the same glass differently by 1 in 255, and a few pixels
# by more.
def are_alike(a, b):
    return len(a) == len(b) and all(abs(x - y) <= 2 for x, y in zip(a, b))


def differences(a, b):
    """The parts in which two pictures differ."""
    parts = [name for name, it in a["canvases"].items() if not are_alike(it, b["canvases"].get(name, []))]
    return parts if a["words"] == b["words"] else parts + ["words"]


def is_wiped(page):
    return page.run("document.querySelector('#bench').getContext('2d').isContextLost()")


def wait_for_glass(page):
    until("the glass is poured", lambda: page.run("!!document.querySelector('.totals')"))


def picture(page):
    """What the page shows, once it has glass and canvases, and nothing is changing."""
    wait_for_glass(page)
    until("the canvases are given back", lambda: not is_wiped(page))
    looks = []

    def is_still():
        page.run("new Promise(drawn => requestAnimationFrame(() => setTimeout(drawn)))")
        time.sleep(0.2)
        looks.append(page.run(LOOK))
        return len(looks) > 1 and not differences(looks[-1], looks[-2])

    until("the page is still", is_still)
    return looks[-1]


def expect_to_show(page, what, wanted):
    until(
        f"the page shows {what}",
        lambda: not is_wiped(page) and not differences(wanted, page.run(LOOK)),
    )


def end_gpu_process(page):
    """This waits until the browser has wiped the bench."""
    page.run("""window.wasWiped = false;
        document.querySelector("#bench").addEventListener("contextlost", () => wasWiped = true)""")
    page.browser.command("Browser.crashGpuProcess")
    until("the bench is wiped", lambda: page.run("wasWiped"))
