#!/bin/sh
# The largest VERDICT that the limits allow: 88,000 tastings of 1,000 presses each. Streaming them
# takes about two minutes. Run `stet build` first.
set -e
top=$(cd "$(dirname "$0")/.." && pwd)
scratch=$(mktemp -d)
trap 'rm -rf "$scratch"' EXIT
cd "$scratch"
PROGRAM="$top/tmp/main" PORT="${PORT:-19311}" "$top/test/largest_verdict.py" 16 1000
