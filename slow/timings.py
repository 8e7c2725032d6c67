#!/usr/bin/env python3
"""Prints README.md's timings. From the project's top: stet build && slow/timings.py site/tmp/site"""
import os, statistics, sys, time

sys.dont_write_bytecode = True
sys.path.insert(0, os.path.join(os.path.dirname(__file__), "..", "test"))
from chromium import Tab, browser
from crowd import HEIGHT, OVALS, WIDTH

# Noise packs as badly as a real photo does.
MAKE_PHOTO = """
  const canvas = new OffscreenCanvas(width, height), pen = canvas.getContext("2d");
  const pixels = pen.createImageData(width, height);
  pixels.data.forEach((_, at) => pixels.data[at] = at % 4 == 3 ? 255 : at / 300000 + Math.random() * 40);
  pen.putImageData(pixels, 0, 0);
  window.photo = new File([await canvas.convertToBlob({ type: "image/jpeg", quality: 0.92 })], "big.jpg");
  return photo.size;
"""


def mouse(tab, kind, x, y, is_held=True):
    left, top = tab.run(f"""const it = new DOMPoint({x}, {y}).matrixTransform(stage.getScreenCTM());
                            return [it.x, it.y]""")
    tab.call("Input.dispatchMouseEvent", type=kind, x=left, y=top, button="left", buttons=int(is_held),
             clickCount=1)


def timed(tab, step):
    """The milliseconds from a step's start until the page has drawn its result."""
    start = time.time()
    step()
    tab.run("await frame()")
    return round(1000 * (time.time() - start))


def outline_crowd(tab):
    for corners in OVALS:
        tab.run('press("Outline"); await frame()')
        for corner in corners + corners[:1]:
            mouse(tab, "mousePressed", *corner)
            mouse(tab, "mouseReleased", *corner, is_held=False)
        tab.run('await frame(); press("Can"); await frame()')
    tab.wait_for(f'all(".object").length == {len(OVALS)}')


def measure(tab):
    size = tab.run(f"const width = {WIDTH}, height = {HEIGHT}; {MAKE_PHOTO}")
    print("photo:", round(size / 1e6, 1), "MB")
    print("add:", timed(tab, lambda: (tab.run("drop([photo])"), tab.wait_for('all("#stage image").length'))), "ms")
    outline_crowd(tab)
    print("select:", timed(tab, lambda: tab.run('press("Can 25")')), "ms")
    mouse(tab, "mousePressed", 1800, 1270)
    moves = [timed(tab, lambda: mouse(tab, "mouseMoved", 1800 + 20 * step, 1270 + 8 * step))
             for step in range(1, 61)]
    print("each move of a drag:", statistics.median(moves), "ms, and at worst", max(moves))
    print("drop:", timed(tab, lambda: mouse(tab, "mouseReleased", 3000, 1750, is_held=False)), "ms")
    for button in ["Jar", "Copy", "Merge", "Zoom in", "Zoom out", "Pulled apart", "Picture"]:
        print(f"{button}:", timed(tab, lambda: tab.run(f'press("{button}")')), "ms")
    for button in ["Export", "Labels (JSON)"]:
        script = f'press("{button}"); do await frame(); while (all(".progress").length)'
        print(f"{button}:", timed(tab, lambda: tab.run(script)), "ms")


if __name__ == "__main__":
    with browser(sys.argv[1]) as opened:
        opened.call("Browser.setDownloadBehavior", behavior="deny")
        measure(Tab(opened))
