#!/bin/sh
set -eu
# Builds the library for C, and runs the programs in hosts/c. It runs in the package's folder.

stet build --lib c phosphor.stet -o dist/c

compile() {
  cc -O2 -Wall -Wextra -Werror -iquote dist/c "hosts/c/$1.c" dist/c/libphosphor.a -pthread -lm \
    -o "dist/$1"
}

compile tests
dist/tests

compile damaged
dist/damaged

compile player
snapshots=$(mktemp -d)
trap 'rm -r "$snapshots"' EXIT
dist/player "$snapshots" > "$snapshots/log"
diff - "$snapshots/log" <<END
frame 28: the pen picked the inner ship at (512, 705)
frame 122: falling behind
frame 185: caught up
END
test "$(cat "$snapshots"/*.ppm | wc -c)" -eq $((12 * (15 + 768 * 768 * 3)))

# Takes the message that the demo has to quit with, and then its arguments.
expect_demo_quits() {
  message=$1
  shift
  status=0
  dist/player "$@" 2> "$snapshots/errors" > /dev/null || status=$?
  test $status -eq 1
  echo "$message" | diff - "$snapshots/errors"
}

expect_demo_quits "player: usage: player FOLDER"
expect_demo_quits "player: can't create a file in that folder" "$snapshots/missing"

compile load
dist/load
