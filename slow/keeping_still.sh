#!/bin/sh
# Winds back at every combination of window and place, where the gate takes a sample.
set -eu

stet build
SITE=site/tmp/site test/keeping_still.mjs --all
