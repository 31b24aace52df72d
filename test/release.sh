#!/bin/sh
# A release has checks that a build skips, so this makes one and plays it. It works in a copy, to
# leave site/dist alone. The release's own tests are the ones that ran before this script.
set -eu

copy=$(mktemp -d)
trap 'rm -rf "$copy"' EXIT
tar -c --exclude=.git --exclude=tmp --exclude='./site/dist*' . | tar -x -C "$copy"
cd "$copy"

stet build
stet release --no-tests
SITE=site/dist test/built_site.mjs
