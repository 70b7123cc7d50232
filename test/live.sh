#!/bin/sh
# Reads this machine's own mount table, which reports a size of 0, and compares the list with awk's.
set -eu
[ -r /proc/self/mountinfo ] || exit 0
unset VISUAL
export TMPDIR="$PWD"

for label in self $$; do
  EDITOR='cat > list <' setsid -w "$PROGRAM" --mountinfo "/proc/$label/mountinfo" < /dev/null > out 2> err
  diff /dev/null out
  [ "$(grep -c "^$label:" list)" -eq "$(wc -l < /proc/self/mountinfo)" ]
  "$PROGRAM" --mountinfo "/proc/$label/mountinfo" --to list 2>&1 | grep -q 'nothing to change'
done

awk '{
  setting = "private"
  for (i = 7; $i != "-"; i++) {
    if ($i ~ /^shared:/) setting = "shared " substr($i, 8)
    if ($i ~ /^master:/ && setting == "private") setting = "slave " substr($i, 8)
  }
  print setting
}' /proc/self/mountinfo > expected
sed -e '/^#/d' -e 's/ *  #.*//' -e 's/^[^ ]* *//' list | diff expected -

# This process is in the same namespace as its parent.
code=0
"$PROGRAM" --mountinfo /proc/self/mountinfo "/proc/$$/mountinfo" > out 2> err || code=$?
[ "$code" = 2 ]
grep -q "^propagation-planner: /proc/$$/mountinfo: line 1: " err
