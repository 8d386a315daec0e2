#!/bin/sh
# Runs test/two_tabs.py at a player's pace, which takes a few minutes. Start it at the project's top.
set -e
stet build
SITE=site/tmp/site test/two_tabs.py 0.2
