#!/bin/sh
# Plans for 20,000 mounts, or as many as MOUNTS says (a multiple of 4), in the hardest shapes.
set -eu
mounts=${MOUNTS:-20000}
unset VISUAL
export TMPDIR="$PWD" EDITOR='cp desired'

# Makes n groups of a peer and a slave. Peer i is in the group that the awk expression gives.
groups() {
  awk "BEGIN { n = $mounts / 2; for (i = 0; i < n; i++) {
    print \"/peer\" i, \"shared\", \"g\" ($1); print \"/slave\" i, \"slave\", \"g\" i } }"
}

expect_steps() {
  "$PROGRAM" snapshot < /dev/null > out 2> err || { tail -n 3 err; exit 1; }
  count=$(wc -l < out)
  [ "$count" -eq "$2" ] || { echo "$1: expected $2 steps, but got $count"; exit 1; }
}

groups i > snapshot

groups '(i + 1) % n' > desired
expect_steps 'one long ring' $((mounts / 2 + 2))

groups 'i + 1 - 2 * (i % 2)' > desired
expect_steps 'many rings of two' $((mounts * 3 / 4 + 1))

awk '{ print $1, $1 == "/peer0" ? "shared" : "slave", "all" }' snapshot > desired
expect_steps 'everything into one group' $((mounts * 2 - 1))

cp desired snapshot
awk '{ print $1, "private" }' snapshot > desired
expect_steps 'one group dissolved' "$mounts"

# One long cycle in which every group has a spare peer, so that it needs no stand-in.
groups i | awk '{ sub(/^g/, "", $3); print $1, $2, "g" int($3 / 2) }' > snapshot
awk -v n=$((mounts / 4)) '
  /^.peer.*[02468] shared/ { print $1, "shared", "g" (substr($3, 2) + 1) % n; next }
  /^.peer/ { print $1, "private"; next }
  { print }' snapshot > desired
expect_steps 'a long cycle with spare peers' $((mounts / 2))

# These groups have no slaves, and each peer is listed before the one that replaces it.
awk -v n="$mounts" 'BEGIN { for (i = 0; i < n; i++) print "/peer" i, "shared", i }' > snapshot
awk -v n="$mounts" '{ print $1, $2, ($3 + n - 1) % n }' snapshot > desired
expect_steps 'one long ring with no slaves' "$mounts"
[ "$(tail -n 1 out)" = 'share /peer1 0' ]
