#!/bin/sh
# Runs bench/two_lines.stet, built as a user would. `stet test` gives a script a development
# build, which takes over twice as long to deal these cards, and so can use up the time by itself.
set -eu

folder=$(mktemp -d)
trap 'rm -rf "$folder"' EXIT
stet build bench/two_lines.stet -o "$folder/two_lines"
"$folder/two_lines"
