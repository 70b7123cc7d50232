#!/bin/sh
# Plans from tables of 20,000 mounts, or as many as MOUNTS says, in the hardest shapes.
set -eu
mounts=${MOUNTS:-20000}
unset VISUAL
export TMPDIR="$PWD"

# Makes a table whose mount i has the point and the tags that the awk expressions give.
table() {
  awk "BEGIN { n = $mounts; for (i = 1; i <= n; i++)
    print i, 1, \"8:1 /\", $1, \"rw,relatime\", $2, \"- ext4 /dev/sda1 rw\" }" > host
}

# Makes every mount private in the editor, which takes a step each, and checks the last of them.
expect_dissolved() {
  EDITOR="sed -i -E '/^#/!s/ .*/ private/'" "$PROGRAM" --mountinfo host < /dev/null > out 2> err ||
    { tail -n 3 err; exit 1; }
  count=$(wc -l < out) last=$(tail -n 1 out)
  [ "$count" -eq "$mounts" ] && [ "$last" = "private $2" ] ||
    { echo "$1: got $count steps, which end with $last"; exit 1; }
}

table '"/m"' '"shared:" i'
expect_dissolved 'one stack' "host:$mounts:/m"

table '"/m" i' '"shared:" i " master:" (i - 1)'
expect_dissolved 'a chain of feeds, listed from its source' host:/m1

table '"/m" i' '"shared:" i " master:" (i + 1)'
expect_dissolved 'a chain of feeds, listed from its end' "host:/m$mounts"

table '"/m" i' '(i <= n / 2 ? "shared:0" : "shared:" i " master:0")'
expect_dissolved 'a large group that feeds many' "host:/m$((mounts / 2))"

table '"/m" i' '"shared:" i " master:" (i % n + 1)'
code=0
"$PROGRAM" --mountinfo host --to /dev/null > out 2> err || code=$?
[ "$code" = 2 ]
grep -q 'form a circle' err
