#!/bin/sh
# Times long lists of outages with a million customers. It takes minutes, so the gate leaves it out.
# Run it from the project's top, after `stet build`.
set -eu

top=$(pwd)
folder=$(mktemp -d)
trap 'rm -r "$folder"' EXIT
cd "$folder"
PROGRAM="$top/tmp/main" python3 "$top/test/long_outages.py" 1000000
