#!/bin/sh
# A program that adds this package isn't warned of a guard that could panic, or of a loop that may
# not end.
set -e
package=$PWD
program=$(mktemp -d)
trap 'rm -rf "$program"' EXIT
cd "$program"
stet new . tool empty > /dev/null
report=$(stet add "$package" local/skeleton 2>&1)
case $report in
  *unproved* | *terminate*) echo "$report"; exit 1 ;;
esac
