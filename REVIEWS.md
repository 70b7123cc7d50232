# Reviews

## 2027-01-07, of 4f5fede

One bug, which costs extra work and no data. No plan was wrong or illegal, no edit was lost, and nothing crashed.

**Tried**
- 35,000 random edits of tables with rings, feeds and outside groups, up to 1,500 mounts, with and without `--by-table`. A separate model judged each refusal and followed each plan. On the 30,000 small ones, it also searched for the fewest headings.
- 100,000 mounts as rings, chains, fans and one group, in 2 to 30,000 tables. The slowest run took 3 s. `--by-table` took up to twice as long as a plain run (1.0 s to 1.9 s for a chain of feeds through 5,000 tables, with `stet build`).
- Live, empty and cut-off tables, odd bytes in points, links, pipes, the program's output as its input, a snapshot replaced during the edit, closed and full outputs, and odd values of TMPDIR.
- vim and ed on a terminal: a second try, `:cq`, Ctrl-C, SIGTERM, a hang-up, and saving with CR LF or as UTF-16.

### Bug: `--by-table` splits a table's steps when it could have put another table later

Every mount becomes private here, which takes 18 steps:

    id=0
    m() { id=$((id+1)); echo "$id 1 8:1 / $2 rw $3 - ext4 x rw" >> $1; echo "$1:$2 private" >> want; }
    m host /a shared:1; m host /b shared:2
    m web /a shared:1;  m web /b master:2
    m db /a master:1;   m db /b shared:2
    for i in $(seq 12); do m box$i /a master:1; done
    propagation-planner --mountinfo host web db box* --to want --by-table

**Right:** 15 headings, one for each table: web, db, the boxes, host. The ticket asks for each table's steps together, and NOTES.md gives a table a second heading only if no table's coming later would do. The program prints that order itself if `host` is named last, or if there are 11 boxes.

**Got:** 16 headings: host, the boxes, web, db, and web again.

It can be far worse. In an empty folder, with the same `m`:

    for i in $(seq 251); do
      tags="shared:$i"; [ $i = 1 ] || tags="$tags master:$((i-1))"
      m A /m$i "$tags"; m $([ $((i%2)) = 1 ] && echo B || echo C) /m$i "$tags"
    done
    propagation-planner --mountinfo A B C --to want --by-table

**Right:** 3 headings (B, C, A), as it prints for `B C A`, or for 250 groups. **Got:** 252.

A host and 300 containers got 451 headings where 301 do. README.md does warn that the number "isn't always the least possible", but of tables that wait for each other, and in all three cases each table needs just one visit. Small plans miss the fewest too, though rarely: 46 of the 30,000 small edits got one or two headings too many, as in 5 for a plan of 7 steps that needs 3.

### Gaps for the owner to decide
Each of these exits 0 with no warning, and breaks no written rule.

1. **`--by-table` can empty a group before its new peer joins.** `host:/srv` is `shared:5` and becomes private, and `box:/srv` becomes `shared 5`. The plain plan has `share box:/srv 5` first. With `--by-table` it comes after `private host:/srv`. The model allows that, but a kernel would have no group 5 left to join.
2. **A stand-in can be a mount that's being cut off.** Swap the only peers of `g` and `h`, which each keep a slave, and change `vault` from `shared secret` to `private`. The plan has `share vault g`, and `private vault` three steps later. README.md warns of stand-ins, but nothing in the plan marks one.
3. **A slave that can't be seen can lose its source, even when the table hints at it.** With `/a` as `shared:1` and `/b` as `master:7 propagate_from:1`, making `/a` private gives that one step. The tag says that `/b` gets its events from group 1, by way of 7.
4. **A file that's empty or cut short can pass.** An empty table, as a failed copy leaves, is a namespace with no mounts, so its slaves aren't waited for. A prepared list whose last line is cut from `b shared data` to `b shared da` gives `share b da`.
5. **A name that only looks the same starts a new group.** `b shared data` with a no-break space after it gives what reads as `share b data`, and takes `b` out of `data`.
6. **A plan may be one that no kernel can carry out.** A tmpfs mount is told to join the group of an ext4 one, though the table gives both devices.
