#!/bin/sh
# A sunburst of 30,000 rounded points takes no longer than README.md says. It runs for about 3 minutes.
set -e
folder=$(mktemp -d)
trap 'rm -rf "$folder"' EXIT
stet build bench/main.stet -o "$folder/bench" > /dev/null
"$folder/bench" largest
