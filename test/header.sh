#!/bin/sh
set -eu
# A player's author reads the released header, so it has to list each of its claims as proved.

release=$(mktemp -d)
trap 'rm -r "$release"' EXIT
stet release phosphor.stet --lib c -o "$release"

grep -q 'Claims proved' "$release/phosphor.h"
if grep -A 3 'not proved' "$release/phosphor.h"; then exit 1; fi
