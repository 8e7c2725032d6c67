#!/usr/bin/env python3
"""Times adding 1,000 photos. From the project's top: stet build && slow/adding_pace.py site/tmp/site"""
import os, sys

sys.dont_write_bytecode = True
sys.path.insert(0, os.path.join(os.path.dirname(__file__), "..", "test"))
from chromium import Tab, browser
from many_photos import add_all, check_list, hundreds

for batches, other_tabs in [(1, 0), (10, 0), (1, 1)]:
    with browser(sys.argv[1]) as opened:
        tabs = [Tab(opened) for _ in range(other_tabs + 1)]
        marks = add_all(tabs[-1], 1000, batches)
        whole, (first, last) = marks[-1]["time"] - marks[0]["time"], hundreds(marks, "time")
        print(f"batches: {batches}, other tabs: {other_tabs}, in all: {whole / 1000:.0f} s,",
              f"first hundred: {first / 1000:.1f} s, last hundred: {last / 1000:.1f} s", flush=True)
        assert last <= 2 * first
        check_list(tabs[-1], 1000)
