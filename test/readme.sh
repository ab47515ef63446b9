#!/bin/sh
set -eu
# Runs the blocks of shell commands in README.md, in a copy of the project with nothing built. If a
# block of text comes next, the commands have to print just that.

work=$(mktemp -d)
trap 'rm -r "$work"' EXIT
mkdir "$work/project"
cp -R ./*.stet hosts proofs src tests "$work/project"

# Each block goes in a file, such as 2.sh. Its output is then in 2.text.
awk -v work="$work" '
  /^```sh$/ { blocks++ }
  /^```/ { language = substr($0, 4); next }
  language != "" { print > (work "/" blocks + 0 "." language) }
' README.md

diff "$work/0.c" hosts/c/example.c
echo "2 drawn, on time" | diff - "$work/2.text"

cd "$work/project"
for commands in "$work"/*.sh; do
  sh -e "$commands" > "$work/printed"
  expected="${commands%.sh}.text"
  if [ -e "$expected" ]; then diff "$expected" "$work/printed"; fi
done
