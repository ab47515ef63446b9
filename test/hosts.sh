#!/bin/sh
set -eu
# Builds the library for C, and runs the programs in hosts/c. It runs in the package's folder.

stet build --lib c phosphor.stet -o dist/c

compile() {
  cc -O2 -Wall -Wextra -Werror -iquote dist/c "hosts/c/$1.c" dist/c/libphosphor.a -pthread -lm \
    -o "dist/$1"
}

compile tests
dist/tests
