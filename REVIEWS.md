# Reviews

## 2027-01-07, of 4f5fede

One bug, which costs extra work and no data. No plan was wrong or illegal, no edit was lost, and nothing crashed.

**Tried**
- 35,000 random edits of tables with rings, feeds and outside groups, up to 1,500 mounts, with and without `--by-table`. A separate model judged each refusal and followed each plan. On the 30,000 small ones, it also searched for the fewest headings.
- 100,000 mounts as rings, chains, fans and one group, in 2 to 30,000 tables. The slowest run took 3 s. `--by-table` took up to twice as long as a plain run (1.0 s to 1.9 s for a chain of feeds through 5,000 tables, with `stet build`).
- Live, empty and cut-off tables, odd bytes in points, links, pipes, the program's output as its input, a snapshot replaced during the edit, closed and full outputs, and odd values of TMPDIR.
- vim and ed on a terminal: a second try, `:cq`, Ctrl-C, SIGTERM, a hang-up, and saving with CR LF or as UTF-16.

### Bug: `--by-table` splits a table's steps when it could have put another table later

Every mount becomes private here, which takes 18 steps:

    id=0
    m() { id=$((id+1)); echo "$id 1 8:1 / $2 rw $3 - ext4 x rw" >> $1; echo "$1:$2 private" >> want; }
    m host /a shared:1; m host /b shared:2
    m web /a shared:1;  m web /b master:2
    m db /a master:1;   m db /b shared:2
    for i in $(seq 12); do m box$i /a master:1; done
    propagation-planner --mountinfo host web db box* --to want --by-table

**Right:** 15 headings, one for each table: web, db, the boxes, host. The ticket asks for each table's steps together, and NOTES.md gives a table a second heading only if no table's coming later would do. The program prints that order itself if `host` is named last, or if there are 11 boxes.

**Got:** 16 headings: host, the boxes, web, db, and web again.

It can be far worse. In an empty folder, with the same `m`:

    for i in $(seq 251); do
      tags="shared:$i"; [ $i = 1 ] || tags="$tags master:$((i-1))"
      m A /m$i "$tags"; m $([ $((i%2)) = 1 ] && echo B || echo C) /m$i "$tags"
    done
    propagation-planner --mountinfo A B C --to want --by-table

**Right:** 3 headings (B, C, A), as it prints for `B C A`, or for 250 groups. **Got:** 252.

A host and 300 containers got 451 headings where 301 do. README.md does warn that the number "isn't always the least possible", but of tables that wait for each other, and in all three cases each table needs just one visit. Small plans miss the fewest too, though rarely: 46 of the 30,000 small edits got one or two headings too many, as in 5 for a plan of 7 steps that needs 3.

### Gaps for the owner to decide
Each of these exits 0 with no warning, and breaks no written rule.

1. **`--by-table` can empty a group before its new peer joins.** `host:/srv` is `shared:5` and becomes private, and `box:/srv` becomes `shared 5`. The plain plan has `share box:/srv 5` first. With `--by-table` it comes after `private host:/srv`. The model allows that, but a kernel would have no group 5 left to join.
2. **A stand-in can be a mount that's being cut off.** Swap the only peers of `g` and `h`, which each keep a slave, and change `vault` from `shared secret` to `private`. The plan has `share vault g`, and `private vault` three steps later. README.md warns of stand-ins, but nothing in the plan marks one.
3. **A slave that can't be seen can lose its source, even when the table hints at it.** With `/a` as `shared:1` and `/b` as `master:7 propagate_from:1`, making `/a` private gives that one step. The tag says that `/b` gets its events from group 1, by way of 7.
4. **A file that's empty or cut short can pass.** An empty table, as a failed copy leaves, is a namespace with no mounts, so its slaves aren't waited for. A prepared list whose last line is cut from `b shared data` to `b shared da` gives `share b da`.
5. **A name that only looks the same starts a new group.** `b shared data` with a no-break space after it gives what reads as `share b data`, and takes `b` out of `data`.
6. **A plan may be one that no kernel can carry out.** A tmpfs mount is told to join the group of an ext4 one, though the table gives both devices.

## 2027-01-07, of 80db988

The code is as in the review above, whose bug is still there. This one looked elsewhere, and used a release. It found two small bugs. Neither gives a wrong plan or costs a saved list.

**Tried**
- Job control with vim and ed: Ctrl-Z in the editor and at the question, `bg`, `fg`, and starting in the background.
- Editors that are shell lines or scripts, return at once, ignore a hang-up, or remove or rename their file. Also 60 runs at once, and low limits on files.
- Signals while a reader holds up a 5 MB plan, streams that don't block, sockets, odd command lines, odd folder names, and links in and out of /tmp.
- Every Unicode character, and random bytes, as mount points: 1.2 million in all. Each step's name gave back its point.
- The order of `--by-table`, on 20,000 random plans of up to 10 steps, against a search of every legal order. Four had the fewest headings but not the best order of tables, and each of those needed a second visit anyway. The rest had the best order.
- Speed: 100,000 mounts in up to 25,000 tables took at most 0.83 s, and 1.3 s with `--by-table`. On a chain of feeds through 5,000 tables, the option added about 0.5 s, where README.md says 0.05 to 0.15 s.

### Bug 1: a file that's named through a link in /tmp is refused

A link is the only way to give a live table a label like `host`:

    cd "$(mktemp -d)"
    ln -s /proc/1/mountinfo host
    EDITOR=true propagation-planner --mountinfo host

**Right:** the list, and "nothing to change". The link is the user's own, `cat host` reads it, and README.md takes tables "live or saved". The same lines work in a folder outside /tmp.

**Got:** exit 2 and `"host": access is denied`, after a line that tells the user to change package.stet.

It happens to a link under /tmp or $TMPDIR that leads out of them, whether it's a table, a snapshot, a `--to` list or a folder on the way to one. If TMPDIR is itself such a link, no editor opens, and the exit code is 1. It may be meant as a guard against links that others plant, but neither README.md nor NOTES.md mentions it.

### Bug 2: SIGTERM or SIGHUP leaves the editor running, with README.md's own `EDITOR='ed >&2'`

    echo 'a shared g' > snap
    (sleep 3; printf '$s/shared g/private/\nw\nq\n') | EDITOR='ed >&2' propagation-planner snap &
    sleep 1; kill $!; sleep 1; pgrep -ax ed

**Right:** no ed is left, as with `EDITOR=ed`. NOTES.md says "A hang-up or SIGTERM hangs the editor up too".

**Got:** the program says "interrupted, so there are no steps" and ends, but ed goes on. It then saves the edit in a temporary file that no message names. What was saved before the signal is kept and named, as it should be.

`EDITOR='LANG=C vim'` does the same, leaving vim on the terminal with the shell, and so does a script that runs ed without `exec`.

### More gaps for the owner to decide
None of these breaks a written rule.

1. **The plain plan can empty a group before its new peer joins, too.** So gap 1 above isn't only `--by-table`'s. With `/a` as `shared:5` and `/b` as `shared:6`, make `/a` private and `/b` `shared 5`. The plan is `private host:/a`, then `share host:/b 5`. The other order is as short, and keeps group 5 alive.
2. **A mount that's only to receive is a full peer until the end of the plan.** Make private mounts in two containers `slave 5`. Both join before either is demoted, so meanwhile they'd send their mounts to the host and to each other. README.md gives that warning only for stand-ins.
3. **A kept list can be resumed against tables that have changed, with no warning.** The kernel reuses group numbers. If `/a` and `/b` were 5 and 6 when the list was kept, and are now 6 and 5, `--to` moves each into the other's group, though neither line was edited.
4. **An editor that returns at once gets "nothing to change" and exit 0.** That's how `gvim`, or `code` without `--wait`, behaves, and it was tried with a script. What's saved afterward gets no plan, and README.md doesn't say that the editor has to wait.
5. **A step isn't safe to paste into a shell.** A container chooses its own mount points, and `/x;id>pwned` is printed as it is.
6. **/dev/stdin is refused if it's a socket,** as some programs give their children. The exit code is 2, and `-` isn't accepted in its place.
