#!/bin/sh
# Plans with --by-table for 20,000 mounts, or as many as MOUNTS says, in tables of 20 each.
set -eu
mounts=${MOUNTS:-20000}
n=$((mounts / 20))

# Makes the tables and the list. Awk expressions give the tags and the goal of table t's mount m.
tables() {
  awk "BEGIN { n = $n; for (t = 0; t < n; t++) {
    file = sprintf(\"t%05d\", t)
    for (m = 0; m < 20; m++) {
      print t * 20 + m, 1, \"8:1 / /m\" m, \"rw\", ($1), \"- ext4 /dev/sda1 rw\" > file
      print file \":/m\" m, ($2) > \"want\"
    }
    close(file) } }"
}

# Checks that the steps are the plain plan's, under their own headings, and counts the headings.
expect_headings() {
  "$PROGRAM" --mountinfo t[0-9]* --to want | sort > plain
  "$PROGRAM" --mountinfo t[0-9]* --to want --by-table > out
  grep -v '^#' out | sort | cmp - plain
  awk '$1 == "#" { label = $2; next } index($2, label ":") != 1 { exit 1 }' out
  count=$(grep -c '^#' out) last=$(grep '^#' out | tail -n 1)
  [ "$count" -eq "$2" ] && [ "$last" = "$(printf '# t%05d' "$3")" ] ||
    { echo "$1: got $count headings, which end with $last"; exit 1; }
}

tables '"shared:" m' 't == 0 ? "shared " m : "slave " m'
expect_headings 'nothing to wait for' $((n - 1)) $((n - 1))

tables 't == 0 ? "shared:" m : "master:" m' '"private"'
expect_headings 'the first table waits for all the others' "$n" 0

tables 'm < 10 ? "shared:" (t * 10 + m + 10) : "master:" (t * 10 + m - 10)' '"private"'
expect_headings 'each table waits for the next' "$n" 0

tables '(m < 10) == (t == n - 1) && (m < 10 || t == 0) ? "shared:" m : "master:" m' '"private"'
expect_headings 'two tables wait for each other, and for all the others' $((n + 1)) 0

tables 'm < 10 ? (t == 0 ? "shared:" : "master:") m : (t == 0 ? "master:" : "shared:") m' '"private"'
expect_headings 'the first table goes both before and after others' $((n + 1)) 0

# This plan is short enough to be searched, and has too many orders for the search to finish.
tables 'm < 2 && t < 200 ? (m == t % 2 ? "shared:" : "master:") (t - t % 2 + m) : ""' '"private"'
expect_headings 'a hundred pairs of tables that wait for each other' 300 198

tables '(m == 0 ? "shared:" : "master:") t' 'm == 0 ? "shared " (t + 1) % n : "slave " t'
expect_headings 'one ring through all the tables' $((n + 1)) 0

tables '"shared:" (t * 20 + m + 20)' '"shared " (t * 20 + m)'
expect_headings 'each table waits for the next to take over its groups' "$n" 0

# Each of the others holds one of the first table's groups, and receives from another.
tables '(t == 0 ? "shared:" m : m == 0 ? "shared:" t % 2 : "master:" (1 - t % 2))' '"private"'
expect_headings 'only the first table can be the last to hold its groups' "$n" 0
