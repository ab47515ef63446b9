#!/bin/sh
set -eu
# Runs hosts/c/memory.c. It has a script of its own, so that it runs beside the others.

built=$(mktemp -d)
trap 'rm -r "$built"' EXIT
stet build --lib c phosphor.stet -o "$built"
cc -O2 -Wall -Wextra -Werror -iquote "$built" hosts/c/memory.c "$built/libphosphor.a" -pthread -lm \
  -o "$built/memory"
"$built/memory"
