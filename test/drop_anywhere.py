#!/usr/bin/env python3
"""A file that's dragged in and dropped anywhere in the window goes to the page, and opens no tab."""
import os, shutil, sys, tempfile

sys.dont_write_bytecode = True
from chromium import Tab, browser


def resize(width, height):
    tab.call("Emulation.setDeviceMetricsOverride", width=width, height=height, deviceScaleFactor=1, mobile=False)
    tab.run("await frame()")


def drop(name, x, y):
    path = shutil.copy("site/src/samples/door.png" if name.endswith(".png") else "SPEC.md", f"{folder}/{name}")
    for kind in ["dragEnter", "dragOver", "drop"]:
        tab.call("Input.dispatchDragEvent", type=kind, x=x, y=y,
                 data={"items": [], "files": [path], "dragOperationsMask": 1})


def drop_photo(name, x, y):
    drop(name, x, y)
    tab.wait_for(f'texts("#scenes") == "{name}"', 30)


def drop_text(name, x, y):
    drop(name, x, y)
    tab.wait_for(f'''texts(".refusals li") == "{name} wasn't added: it isn't a readable PNG or JPEG."''', 30)


def count_tabs():
    return sum(it["type"] == "page" for it in opened.call("Target.getTargets")["targetInfos"])


with browser(os.environ["SITE"]) as opened, tempfile.TemporaryDirectory() as folder:
    tab = Tab(opened)
    tabs = count_tabs()
    resize(1920, 950)
    drop_photo("middle.png", 960, 475)
    drop_photo("left.png", 30, 475)
    drop_photo("right.png", 1890, 475)
    drop_text("notes.txt", 1890, 475)
    assert count_tabs() == tabs
