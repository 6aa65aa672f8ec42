#!/bin/sh
# Runs 10,000 edits to one string on a slow network, where nearly all of them form one cycle. It
# takes about 25 seconds and 4 GB. Run it from the project's top, after `stet build`.
set -eu

tmp/main invent --edits 10000 --strings 1 --crashes 0 |
  timeout 100 tmp/main run --max-delay 1000 > /dev/null
