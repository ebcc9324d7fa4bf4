#!/bin/sh
# Large inputs take no longer than README.md says.
set -e
folder=$(mktemp -d)
trap 'rm -rf "$folder"' EXIT
stet build bench/main.stet -o "$folder/bench" > /dev/null
"$folder/bench"
