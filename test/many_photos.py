#!/usr/bin/env python3
"""A big batch of photos is counted as it's added, and its last hundred cost no more than its first.

The cost here is the records that are read from storage, which doesn't depend on what else the
machine is doing. slow/adding_pace.py goes by the clock, with 1,000 photos.
"""
import os, sys

sys.dont_write_bytecode = True
from chromium import Tab, browser

# The names are in no sorted order.
MAKE_FILES = """
  const canvas = new OffscreenCanvas(640, 480), pen = canvas.getContext("2d");
  window.files = [];
  for (let at = 0; at < photos; at++) {
    pen.fillStyle = `rgb(${at % 250} ${Math.floor(at / 250) * 50} 99)`;
    pen.fillRect(0, 0, 640, 480);
    files.push(new File([await canvas.convertToBlob()], `${at * 7 % photos}.png`));
  }
"""

# Notes the time and the records read so far as each file is begun, and every count that's shown.
WATCH = """
  let reads = 0;
  window.marks = [];
  window.counts = new Set();
  for (const method of ["get", "getAll", "getAllKeys", "openCursor", "openKeyCursor"]) {
    const real = IDBObjectStore.prototype[method];
    IDBObjectStore.prototype[method] = function (...given) {
      const request = real.apply(this, given);
      request.addEventListener("success", () => reads += request.result?.length ?? 1);
      return request;
    };
  }
  const decode = createImageBitmap;
  window.mark = () => marks.push({ time: performance.now(), reads });
  window.createImageBitmap = file => (mark(), decode(file));
  new MutationObserver(() => texts(".files-done").forEach(it => counts.add(it)))
    .observe(document.body, { subtree: true, childList: true, characterData: true });
"""

READ_INDEX = """
  const index = await ask((await storedFiles("readonly")).get("photos/index"));
  return JSON.parse(await new Blob([index.body]).text()).photos.map(it => [it.id, it.name]);
"""


def add_all(tab, photos, batches):
    """Gives a mark for the start of each photo, and one for the end."""
    tab.run(f"const photos = {photos}; {MAKE_FILES} {WATCH}")
    size = photos // batches
    for start in range(0, photos, size):
        tab.add_photos(f"files.slice({start}, {start + size})", seconds=120 + size)
    every_count = [f"{at:,} of {size:,} files done" for at in range(size + 1)]
    shown = [every_count.index(it) for it in tab.run("return [...counts]")]
    assert len(shown) > 10 and max(shown) == size and (batches > 1 or shown == sorted(shown)), shown
    marks = tab.run("mark(); return marks")
    assert len(marks) == photos + 1
    return marks


def hundreds(marks, measure):
    """What the first hundred cost, and the last."""
    return marks[100][measure] - marks[0][measure], marks[-1][measure] - marks[-101][measure]


def listed(tab):
    return tab.run("""all("#pictures")[0].click(); await frame();
                      const names = texts(".photo b"); press("Close"); return names""")


def check_list(tab, photos):
    names = [f"{at * 7 % photos}.png" for at in range(photos)]
    assert listed(tab) == names
    tab.add_photos("""[[files[0], "a.png"], ["words", "notes.txt"], [files[0], "a.png"], [files[1], "b.png"]]
                        .map(([body, name]) => new File([body], name))""")
    assert tab.run('return texts("#pictures, .refusals li")') \
        == ["a.png", "notes.txt wasn't added: it isn't a readable PNG or JPEG."]
    names += ["a.png", "b.png"]
    assert listed(tab) == names and listed(Tab(tab.browser)) == names
    assert tab.run(READ_INDEX) == [[id, name] for id, name in enumerate(names, 1001)]


if __name__ == "__main__":
    with browser(os.environ["SITE"]) as opened:
        tab = Tab(opened)
        first, last = hundreds(add_all(tab, 300, 1), "reads")
        assert 0 < last <= first * 1.1, (first, last)
        check_list(tab, 300)

        # Neither do files that are there already, or that come one at a time.
        for file in ["files[0]", 'new File([files[0]], "one more.png")']:
            tab.run("marks.length = 0; mark()")
            tab.add_photos(f"[{file}]")
            reads = tab.run("mark(); return marks.at(-1).reads - marks[0].reads")
            assert reads <= 2 * first / 100, (file, reads)
