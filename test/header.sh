#!/bin/sh
set -eu
# A player's author reads the released header, so it has to list each of its claims as proved.

release=$(mktemp -d)
trap 'rm -r "$release"' EXIT
stet release phosphor.stet --lib c -o "$release"

grep -q 'Claims proved' "$release/phosphor.h"
if grep -A 3 'not proved' "$release/phosphor.h"; then exit 1; fi

# An export that tests its arguments on entry ends the process if it gets a bad one. So each has to
# take types that hold whatever C can pass, and refuse a bad value itself.
grep -q 'Display.submit may stop' "$release/phosphor.h"
if grep 'in its entry point' "$release/phosphor.h"; then exit 1; fi
