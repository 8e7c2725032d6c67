#!/usr/bin/env python3
"""A file that's dragged in and dropped anywhere in the window goes to the page, and opens no tab."""
import os, shutil, sys, tempfile

sys.dont_write_bytecode = True
from chromium import Tab, browser


def resize(width, height):
    tab.call("Emulation.setDeviceMetricsOverride", width=width, height=height, deviceScaleFactor=1, mobile=False)
    tab.run("await frame()")


def drop(name, x, y):
    path = shutil.copy("site/src/samples/door.png" if name.endswith(".png") else "README.md", f"{folder}/{name}")
    for kind in ["dragEnter", "dragOver", "drop"]:
        tab.call("Input.dispatchDragEvent", type=kind, x=x, y=y,
                 data={"items": [], "files": [path], "dragOperationsMask": 1})


def drop_photo(name, x, y):
    drop(name, x, y)
    tab.wait_for(f'texts("#pictures") == "{name}"', 30)


def drop_text(name, x, y):
    drop(name, x, y)
    tab.wait_for(f'''texts(".refusals li") == "{name} wasn't added: it isn't a readable PNG or JPEG."''', 30)


def count_tabs():
    return sum(it["type"] == "page" for it in opened.call("Target.getTargets")["targetInfos"])


with browser(os.environ["SITE"]) as opened, tempfile.TemporaryDirectory() as folder:
    tab = Tab(opened)
    tabs = count_tabs()
    resize(1920, 950)
    drop_photo("middle.png", 960, 475)
    drop_photo("left.png", 30, 475)
    drop_photo("right.png", 1890, 475)
    drop_text("notes.txt", 1890, 475)

    # Every corner and side, in windows that are wider, taller and smaller than the page, at its top
    # and its end, and with a dialog open.
    for width, height in [(1920, 950), (3440, 700), (1000, 3000), (390, 700)]:
        resize(width, height)
        for at, state in enumerate(["scrollTo(0, 0)", "scrollTo(0, 1e6)", 'press("Classes")']):
            tab.run(f"{state}; await frame()")
            right = tab.run("return document.documentElement.clientWidth") - 2
            for x in [1, right // 2, right]:
                for y in [1, height // 2, height - 2]:
                    drop_text(f"{width}-{at}-{x}-{y}.txt", x, y)
        tab.run('press("Close")')
    assert count_tabs() == tabs
