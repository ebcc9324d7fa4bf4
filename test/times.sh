#!/bin/sh
# Large inputs take no longer than README.md says.
set -e
folder=$(mktemp -d)
trap 'rm -rf "$folder"' EXIT
stet build bench/main.stet -o "$folder/bench" > /dev/null
"$folder/bench"

# A mistyped argument is refused, and doesn't start the largest input.
status=0
"$folder/bench" large 2> /dev/null || status=$?
test "$status" = 2
