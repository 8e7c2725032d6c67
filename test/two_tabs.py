#!/usr/bin/env python3
"""Tabs that add photos and classes at the same instant never give one id to two things."""
import os, sys, time

sys.dont_write_bytecode = True
from chromium import Tab, browser

TABS, EACH = 3, 6

# A photo's width says which it is. Every tab also has a different picture called same.png.
ADD_PHOTOS = """
  const files = [];
  for (const [name, width] of [["same.png", 900 + tab], ...numbers.map(at => [`${at}.png`, at])]) {
    const canvas = new OffscreenCanvas(width, 5);
    canvas.getContext("2d");
    files.push(new File([await canvas.convertToBlob()], name));
  }
  setTimeout(() => drop(files), start - Date.now());
"""

ADD_CLASSES = """
  press("Classes");
  setTimeout(async () => {
    for (const at of numbers) {
      const field = addClass(`Tray ${at}`);
      do await frame(); while (field.value);
    }
  }, start - Date.now());
"""

READ_PHOTOS = """
  const widths = {};
  while (!all("[aria-label='Previous photo']")[0].disabled) { press("Previous photo"); await frame(); }
  for (;;) {
    while (!all("#stage image").length) await frame();
    const image = all("#stage image")[0], shown = new Image();
    shown.src = image.getAttribute("href");
    await shown.decode();
    widths[texts("#pictures")[0]] = [shown.naturalWidth, image.width.baseVal.value];
    if (all("[aria-label='Next photo']")[0].disabled) return widths;
    press("Next photo");
    await frame();
  }
"""


def at_once(tabs, script):
    start = int(1000 * time.time()) + 2000
    for at, tab in enumerate(tabs):
        numbers = list(range(1 + at * EACH, 1 + (at + 1) * EACH))
        tab.run(f"const tab = {at}, numbers = {numbers}, start = {start}; {script}")


with browser(os.environ["SITE"]) as opened:
    tabs = [Tab(opened) for _ in range(TABS)]
    everything = range(1, 1 + TABS * EACH)

    at_once(tabs, ADD_PHOTOS)
    for tab in tabs:
        tab.wait_until_added()
        tab.wait_for('all("#stage image").length')
    assert sum(tab.run('return all(".refusals li").length') for tab in tabs) == TABS - 1
    widths = Tab(opened).run(READ_PHOTOS)
    assert widths.pop("same.png") in [[900 + at, 900 + at] for at in range(TABS)]
    assert widths == {f"{at}.png": [at, at] for at in everything}, widths

    # A second drop that comes before the first is done doesn't wipe out the first's refusal.
    tabs[0].run('for (const name of ["a.txt", "b.txt"]) drop([new File(["words"], name)])')
    tabs[0].wait_for('texts(".refusals li").map(it => it.slice(0, 5)) == "a.txt,b.txt"')
    tabs[0].wait_for('texts(".files-done") == "2 of 2 files done"')

    at_once(tabs, ADD_CLASSES)
    for tab in tabs:
        tab.wait_for(f'all("form").length == {TABS * EACH + 1}')
    names = [tab.run('return all("form input").slice(0, -1).map(it => it.value)') for tab in tabs]
    assert all(it == names[0] for it in names), names
    assert sorted(names[0]) == sorted(f"Tray {at}" for at in everything), names

    # While one tab holds the lock, another asks for three changes, and closes the dialog after one.
    holder, waiter = tabs[:2]
    holder.run("""await new Promise(held =>
                    navigator.locks.request("classes", () => new Promise(done => held(window.letGo = done))))""")
    waiter.run("""addClass("Bin"); await frame(); press("Close"); await frame(); press("Classes"); await frame();
                  addClass("Crate"); await frame(); submit(all("form input")[0], "Pallet"); await frame()""")
    assert waiter.run('return all("form").length') == TABS * EACH + 1
    holder.run("letGo()")
    expected = ",".join(["Pallet", *names[0][1:], "Bin", "Crate", ""])
    for tab in tabs:
        tab.wait_for(f'all("form input").map(it => it.value) == "{expected}"', 30)
    holder.wait_for('Object.values(await navigator.locks.query()).flat().every(it => it.name != "classes")', 30)
