#!/bin/sh
# Checks that every answer is the same on one core as on several. Each number of cores runs more
# than once, since a race needn't show every time.
set -eu

work=$(mktemp -d)
trap 'rm -rf "$work"' EXIT
stet build bench/digests/main.stet -o "$work/digests"

STET_CORES=1 "$work/digests" | tail -n +2 > "$work/on_one"
test -s "$work/on_one"

for count in 1 2 3 4 8 2 3 4 8 2 3 4 8; do
  STET_CORES=$count "$work/digests" > "$work/found"
  { echo "$count cores"; cat "$work/on_one"; } | diff - "$work/found"
done
