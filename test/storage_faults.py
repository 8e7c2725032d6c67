#!/usr/bin/env python3
"""A photo stands in for its lost thumbnail, and a browser with no locks stores no photo or class."""
import os, sys

sys.dont_write_bytecode = True
from chromium import Tab, browser

MAKE_FILE = """
  const canvas = new OffscreenCanvas(1000, 500);
  canvas.getContext("2d");
  window.file = new File([await canvas.convertToBlob()], "shelf.png");
"""

LOSE_THUMBNAIL = """
  const files = await storedFiles("readwrite");
  files.delete("photos/1001.small");
  await committed(files);
"""


def listed_width(tab):
    tab.run('all("#pictures")[0].click()')
    tab.wait_for('all(".photo img")[0]?.naturalWidth')
    return tab.run('return all(".photo img")[0].naturalWidth')


def stored_keys(tab):
    return tab.run('return await ask((await storedFiles("readonly")).getAllKeys())')


with browser(os.environ["SITE"]) as opened:
    tab = Tab(opened)
    tab.run(f"delete Navigator.prototype.locks; {MAKE_FILE}")
    tab.add_photos("[file]")
    assert tab.run('return texts(".refusals li")') == ["shelf.png wasn't added: this browser couldn't store it."]
    tab.run('press("Classes"); await frame()')
    for name, reason in [("can", "That name is taken."), ("Crate", "This browser couldn't store it.")]:
        tab.run(f'addClass("{name}")')
        tab.wait_for(f'texts("form .danger") == "{reason}"', 30)
    assert stored_keys(tab) == []

    tab = Tab(opened)
    tab.run(MAKE_FILE)
    tab.add_photos("[file]")
    assert listed_width(tab) == 320
    tab.run(LOSE_THUMBNAIL)
    tab = Tab(opened)
    assert listed_width(tab) == 1000 and tab.run('return texts(".alert")') == []
    tab.run('press("Remove")')
    tab.wait_for('all(".confirm .danger").length')
    tab.run('all(".confirm .danger")[0].click()')
    tab.wait_for('!all(".photo").length', 30)
    assert stored_keys(tab) == ["photos/index"]
