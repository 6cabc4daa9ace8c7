#!/bin/sh
# A script in Stet gets a development build, on which this one would take over a minute.
set -eu

folder=$(mktemp -d)
trap 'rm -rf "$folder"' EXIT
stet build slow/rot_memory.stet -o "$folder/rot_memory"
"$folder/rot_memory"
