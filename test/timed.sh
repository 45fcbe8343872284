#!/bin/sh
# Runs the checks in test/timed. Their time limits are for a program that's built as a user's is,
# and a .stet script that's directly in test/ runs several times slower.
set -eu

work=$(mktemp -d)
trap 'rm -rf "$work"' EXIT

for check in test/timed/*.stet; do
  stet build "$check" -o "$work/check"
  "$work/check"
done
