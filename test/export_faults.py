#!/usr/bin/env python3
"""A file that can't be made is reported, and no part of it is given. No worker is needed to make one."""
import json, os, sys, tempfile, time

sys.dont_write_bytecode = True
from chromium import Tab, browser

# A browser that's out of room may throw, or may give a file that can't be read.
FAULTS = [
    "window.Blob = class { constructor() { throw new RangeError() } }",
    "window.File = class { constructor() { throw new RangeError() } }",
    "Blob.prototype.arrayBuffer = Blob.prototype.bytes = () => Promise.reject(new DOMException('No room', 'NotReadableError'))",
]


def export(tab):
    tab.run('press("Export"); await frame(); press("Labels (JSON)"); await frame()')
    tab.wait_for('!all(".progress").length')


with browser(os.environ["SITE"]) as opened, tempfile.TemporaryDirectory() as folder:
    opened.call("Browser.setDownloadBehavior", behavior="allow", downloadPath=folder)
    for fault in FAULTS:
        tab = Tab(opened)
        tab.run(fault)
        export(tab)
        tab.wait_for('''all("body")[0].innerText.includes("This browser couldn't make scene-01.json.")''', 10)

    # The site has gone since the page was loaded, so the worker's script can't be had.
    tab = Tab(opened)
    tab.run('const Real = Worker; window.Worker = function (_, options) { return new Real("/gone.js", options) }')
    export(tab)
    deadline = time.time() + 60
    while "scene-01.json" not in os.listdir(folder):
        assert time.time() < deadline, "the file never came"
        time.sleep(0.1)
    assert os.listdir(folder) == ["scene-01.json"]
    with open(f"{folder}/scene-01.json") as file:
        assert len(json.load(file)["annotations"]) == 3
