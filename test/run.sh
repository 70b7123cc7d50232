#!/bin/sh
# Runs the built program, $PROGRAM, with real editors. It starts in an empty folder.
set -eu
unset VISUAL
mkdir drafts
export TMPDIR="$PWD/drafts"

# Runs the program with an editor, saves what it prints in out and err, and checks its exit code.
expect_exit() {
  code=0
  EDITOR=$2 "$PROGRAM" snapshot > out 2> err || code=$?
  if [ "$code" != "$1" ]; then
    echo "with $2: expected exit code $1, but got $code: $(cat err)"
    exit 1
  fi
}

cat > snapshot <<'END'
host:/srv   shared data
box1:/srv   slave data
box2:/srv   private
END
cp snapshot original

cat > desired <<'END'
host:/srv   slave data
box1:/srv   slave data
box2:/srv   shared data
END
expect_exit 0 'cp desired' < /dev/null
printf 'share box2:/srv data\nslave host:/srv\n' | diff - out

# With no terminal, an editor that's redirected as README.md says stays out of the plan.
EDITOR='cp -v desired >&2' setsid -w "$PROGRAM" snapshot < /dev/null > out 2> err
printf 'share box2:/srv data\nslave host:/srv\n' | diff - out

expect_exit 0 true < /dev/null
diff /dev/null out

expect_exit 1 false < /dev/null
diff /dev/null out

# The snapshot is as it was, and no temporary file is left.
diff original snapshot
[ -z "$(ls -A drafts)" ]

# Steps that couldn't be written don't pass for a plan.
code=0
EDITOR='cp desired' "$PROGRAM" snapshot < /dev/null > /dev/full 2> err || code=$?
[ "$code" = 3 ]

# The list is kept, and gives its plan later.
expect_exit 0 "cp $(sed -n 's/^Your list is in //p' err)" < /dev/null
printf 'share box2:/srv data\nslave host:/srv\n' | diff - out

# A script can pipe in a prepared list, and hears of steps that couldn't be written.
cat desired | "$PROGRAM" snapshot --to /dev/stdin > out
printf 'share box2:/srv data\nslave host:/srv\n' | diff - out
code=0
"$PROGRAM" snapshot --to desired > /dev/full 2> err || code=$?
[ "$code" = 3 ]

# Two groups whose names differ only in bytes that aren't UTF-8 don't become one.
printf 'host:/srv shared caf\351\nbox1:/srv shared caf\350\nbox2:/srv private\n' > latin1
expect_exit 1 'cp latin1' < /dev/null
diff /dev/null out
grep -q "line 1: a name isn't valid UTF-8" err

# A rejected list is kept where the message says.
expect_exit 1 'sed -i s/private/privat/' < /dev/null
diff /dev/null out
grep -q 'box2:/srv  privat$' "$(sed -n 's/^Your list is in //p' err)"
