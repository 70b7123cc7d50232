#!/bin/sh
# Runs test/large*.sh on $PROGRAM with 100,000 mounts, which is Linux's default limit for a namespace.
# That takes seconds with an optimized build, but over a minute with the one that the tests get.
set -eu
project=$(cd "$(dirname "$0")/.." && pwd)
folder=$(mktemp -d)
trap 'rm -r "$folder"' EXIT
cd "$folder"
MOUNTS=100000 sh "$project/test/large.sh"
MOUNTS=100000 sh "$project/test/large_tables.sh"
MOUNTS=100000 sh "$project/test/large_by_table.sh"
