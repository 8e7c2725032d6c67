#!/bin/sh
# The export that README.md times. From the project's top: stet build && slow/biggest_export.sh
SITE=site/tmp/site exec test/big_export.py 200
