# Propagation Change Planner

This program is for administrators who build containers or sandboxes on Linux, and have to change how their mounts propagate. Those changes are easy to make in the wrong order. You give it a snapshot of the mounts, and say in your editor how each should end up. It prints the shortest ordered list of steps that gets there. It runs none of them.

## Mounts and steps

Each mount is in one of three states. A *shared* mount is a *peer* in a group, and the peers of a group pass their mount events to one another. A *slave* receives a group's events, and sends none back. A *private* mount neither sends nor receives.

A plan is made of three kinds of step:

| Step | What it does |
|-|-|
| `share MOUNT GROUP` | It makes the mount a peer in GROUP, and starts the group if need be. The mount leaves whatever it was in. |
| `slave MOUNT` | It demotes a shared mount to a slave of its own group. Any other mount has to join the group first. |
| `private MOUNT` | It makes the mount private. |

No step may leave a slave without a shared mount to receive from.

## A first plan

Build the program, and write a snapshot, which has a line for each mount:

    stet release -o out/propagation-planner

    cat > mounts.txt <<'END'
    host:/srv  shared data
    box1:/srv  slave data
    box2:/srv  private
    END

Say that box2 is to take over from the host, which should then only receive. Write that as a second list, and ask for the plan:

    cat > want.txt <<'END'
    host:/srv  slave data
    box1:/srv  slave data
    box2:/srv  shared data
    END

    out/propagation-planner mounts.txt --to want.txt

It prints:

    share box2:/srv data
    slave host:/srv

The host's mount is the last peer of `data`, so it's only demoted once box2's has joined.

To make the same change in your editor, leave out `--to`:

    out/propagation-planner mounts.txt

This prints the snapshot as a list, and opens that list in the editor that `$VISUAL` or `$EDITOR` names. Change the two lines, save and quit, and you get the same two steps.

## Running it

**Lists.** A mount or a group is named by any one word, so write a space as `\040`, as mountinfo does. A word that starts with `#` begins a comment. Every slave's group needs a shared mount. To pipe a snapshot in, name it `/dev/stdin`.

**Scripts.** `--to FILE` takes FILE as the saved list. No editor opens, nothing is asked, the list isn't printed, and no file is written.

**Output.** Only the steps go to standard output, so you can add `> plan.txt`. The exception is a run with no terminal, where your editor prints there too unless you redirect it, as in `EDITOR='ed >&2'`.

**Mistakes.** If your list has a mistake, it's kept in a file, and you're asked whether to edit it again. It's kept too if the steps can't be written, or the run is interrupted. If it can't be saved, it's printed on standard error instead. To plan from a kept list, run again with `--to FILE`.

**Signals.** A SIGTERM or SIGHUP during the edit hangs up your editor too, with any shell or script that started it, and any program that they started on the list's file. The editor has a second to save, and is then killed. What it saved is kept, in a file that the message names. Other processes are left alone, with the exceptions under [Limits](#limits).

**Exit codes.** An interrupted run ends by its signal. Any other ends with one of these:

| Code | What it means |
|-|-|
| 0 | There's a plan, even if it's an empty one. |
| 1 | The editing failed or was given up, or a prepared list has a mistake. |
| 2 | The command line, the snapshot or a table is bad, or a file can't be read. |
| 3 | The steps couldn't be written. |

## The order of the steps

A group that has a peer both in the snapshot and in your list is *to last*. It has a peer after every step, with or without slaves, since a kernel forgets a group when its last peer leaves. So a group's last peer waits until its replacement has joined.

Groups can wait on each other in a *ring*, as when two swap their only peers. If each of them has a slave that stays, **another mount joins one of them for a moment** as a stand-in, and would share its events meanwhile. The stand-in is a mount that you're moving anyway, or else a slave of one of those groups. In any other ring, one group is empty for a while, as [Limits](#limits) explains.

A mount that joins a group only to become its slave is demoted by the very next step, if by then the group has a peer that takes no further step, or is an outside group (see below). Otherwise the demotion comes near the end, and **the mount is a full peer meanwhile**.

## From the kernel's own tables

`--mountinfo` takes the snapshot from tables in the format of /proc/PID/mountinfo. Give one for each mount namespace. They can be live, as in `--mountinfo /proc/1/mountinfo /proc/4312/mountinfo`, or saved, like these two of a host and a container:

    cat > host <<'END'
    22 1 8:1 / / rw,relatime shared:1 - ext4 /dev/sda1 rw
    31 22 8:2 / /srv rw,relatime shared:5 - ext4 /dev/sda2 rw
    32 22 8:3 / /vault rw unbindable - ext4 /dev/sda3 rw
    END

    cat > box <<'END'
    410 400 0:52 / / rw,relatime - overlay overlay rw
    411 410 8:2 / /data rw,relatime - ext4 /dev/sda2 rw
    412 410 8:1 /var/log /log rw shared:6 master:1 - ext4 /dev/sda1 rw
    413 410 0:60 / /cache ro master:9 - tmpfs tmpfs rw
    END

    out/propagation-planner --mountinfo host box

That opens this list, below a few lines of instructions:

    host:/       shared 1  # 1 feeds 6
    host:/srv    shared 5
    host:/vault  private  # unbindable
    box:/        private
    box:/data    private
    box:/log     shared 6  # 6 is fed by 1
    box:/cache   slave 9  # 9 is an outside group

Change `box:/data` to `slave 5`, and you get:

    share box:/data 5
    slave box:/data

**Names.** A mount is LABEL:POINT, or LABEL:ID:POINT where mounts would share a name, as stacked ones do. LABEL is the file's base name, or its folder's if that's `mountinfo`. Whatever a name can't contain is written in octal, as in `\033`.

**Outside groups.** A master with no shared mount in any table is taken to have a peer elsewhere. Mounts may join it, receive from it and leave it freely.

**Fed groups.** `shared:6 master:1` is listed as `shared 6`, and group 1 *feeds* group 6. No step can restore a feed. So if your list still names 6, both groups have to keep one of their shared mounts unedited, as an outside feeder always does. If it doesn't name 6, the feed ends when 6's last peer leaves, and 1's last peer waits for that.

**Refusals.** The tables are refused if they have one of these faults, and the message names the file and any line at fault:
- a label that's repeated, or has anything but ASCII letters, digits, `.`, `_` and `-`
- a table that has no mounts, as a failed copy leaves
- a line that isn't in mountinfo's format
- an ID that's seen twice, as when two processes of one namespace are given
- peers that disagree about their master, or feeds that form a circle.

## Table by table

To carry out a step, you have to enter its mount's namespace. With `--mountinfo`, `--by-table` prints the same steps with each table's gathered under a heading, `# LABEL`. The tables come as on the command line, and each one's steps keep their order. A table with no steps gets no heading. Whether a demotion or a group's last peer has to wait is decided for the gathered order, so those steps may stand elsewhere than in the plain plan.

That holds whenever it leaves every step legal, and empties no group that's to last. If it doesn't, a table comes later, or its steps change order. Here the host comes first on the command line, but `host:/` is the last peer of the group that feeds `box:/log`:

    cat > want.txt <<'END'
    host:/       private
    host:/srv    shared 5
    host:/vault  private
    box:/        private
    box:/data    private
    box:/log     private
    box:/cache   slave 9
    END

    out/propagation-planner --mountinfo host box --to want.txt --by-table

So it prints:

    # box
    private box:/log
    # host
    private host:/

If tables wait for each other, one of them gets **more than one heading**, and you have to enter it again. So always follow the steps from top to bottom.

A plan with no `share` step, however long, gets just one heading for each table that has steps, whenever some legal order allows that. For other plans, the fewest headings are an aim and no promise, above all in a plan of hundreds of steps.

## Limits

**A plan may not suit a real kernel.**
- Devices aren't compared, so a plan may join mounts of two filesystems.
- Steps aren't quoted for a shell. A container chooses its own mount points, so don't paste a step into one unread.
- If groups trade their only peers in a ring, and one of them has no slave that stays, keeping them all would take an extra step. The plan stays shortest, so one group of each such ring is empty for a while. For instance, `share a h` and then `share b g` swaps the only peers of `g` and `h`, and a kernel would have no `g` left for the second step. To avoid that, give one of the groups another peer first, and take it away in a second run.
- Replacing all the peers of a fed group or a feeder takes two runs. Add the new peers and carry out those steps, then read the tables again and remove the old ones.

**It knows only what your files say.**
- Peers and slaves in tables that you didn't give can't be seen. So a plan may take away the last peer that such a slave receives from.
- `propagate_from:` is ignored, so a plan can cut an outside group off from its source.
- A file that's cut short can still pass, if what's left of it is in the format. The mounts that it lost can't be seen either.
- A kept list goes stale, since the kernel reuses group numbers. If the mounts have changed since you saved it, a line that you never edited may name another group, and there's no warning.
- A link in the temporary folder (/tmp or `$TMPDIR`) that leads out of it is refused. Name the file itself, or make the link somewhere else.

**The editor has to wait,** as `code --wait` does. If it returns at once, the list is read before you've changed it, and you get "nothing to change".

**A hang-up can end more than the editor.** An editor that a shell or a script started is looked for in /proc, among the program's descendants, by the ".mounts" at the end of its file's name. So a hang-up also ends any process below the editor or its script that has ".mounts" on its command line, such as a script's `tail -f host.mounts`. The processes in between are hung up too.

**An editor can outlive the run.** That search misses it in these cases:
- It has left its parent, belongs to a server, as with `emacsclient`, or runs as another user.
- It's only just starting, or there's no /proc.
- The signal has ended its shell too, and it ignores that signal.
- It was given a file without ".mounts" in its name, such as a copy. A shell script's children are then all hung up, but not killed, and any other wrapper's are left alone.

## What's proved, and what's only tested

The compiler proves the first two lists below for every input, in the program's own model of propagation. The proofs rest on a few definitions:
- what a step does, and what a ring is, in src/model.stet
- what a line of text means, in src/wording.stet, and which lists are valid, in src/listing.stet
- what the kernel's tables mean, in src/mountinfo.stet (`says`) and src/tables.stet (`is_snapshot_of`).

The claims about a whole run are in src/main.stet, and those about reading its snapshot in src/snapshots.stet. They go from the text that's read, or that your editor saved last, to the text that's printed.

**Proved of a plan**
- If a run ends with a plan, following the printed lines in order turns the snapshot into exactly what you saved.
- No shorter list of legal steps does, even one that ignores the feeds.
- A list that's saved unchanged gets no steps, and nor does one with a mistake.
- A step changes only the mount that it names, and never leaves a slave without a group.
- A demoted mount receives from its former group, and that step leaves the other peers in it.
- No step empties a group that has a peer in both the snapshot and your list, unless the group is in a ring of groups that trade their only peers.
- At most one mount that you didn't edit takes a step, and it's a slave.
- No step takes away a feeder's last peer while a group that it feeds has one.
- A fed group that's still in your list keeps a peer that takes no step. So does its feeder, unless that's an outside group.
- `--by-table` adds no step and drops none, and the rules above hold for its order too. That's because a new order is checked on every run. If it failed, you'd get the plain plan's order, with headings.
- Moving demotions up is checked in the same way. If that failed, they'd stay where they were.
- With `--by-table`, each step stands under the label of its mount's file, and there's a heading just where the table changes.

**Proved of a run**
- A valid snapshot in the program's own format is accepted.
- If the kernel's tables are accepted, each has a mount, and each of their mounts is listed once, in order, under a name of its own. Its propagation, the feeds and the outside groups are those that the tags give.
- The editor opens with the snapshot as it is.
- Every valid edit or prepared list gets a plan, unless the editor, a file or the output fails, or the run is interrupted.
- Making sense of the lists and tables, planning, gathering and wording the steps can't crash. Planning and gathering always end.
- The program starts nothing but your editor. It writes and removes only its own temporary files, so it leaves your snapshot, tables and prepared list alone. With `--to`, it starts nothing and writes no file at all.

Each run also follows its own steps and checks their number before it prints them. Both checks are proved to pass.

**Where the proofs stop**
- They take Stet's standard library on trust, which reads the files, runs the editor and hands back what it saved. They suppose that memory doesn't run out.
- They don't cover what the editor itself does or prints.
- They're about the model, and the mounts that you gave. So "legal" doesn't mean that a kernel would accept the step. The tests read a live table, but nothing compares the steps with a real kernel.

**Only tested**
- A list that got no plan is kept, or printed if it can't be saved. The tests end a run in each way, fail each disk call in turn, send signals at each stage and cut the power afterward. `kill -9` or a power cut can still lose the list between the editor's exit and the save that follows at once.
- The right tables are refused, and the others accepted. Only the refusal of an empty one is proved.
- A name shows the right label and mount point. That isn't proved even of an ordinary one, since the proofs use the program's own code for turning a path into a label, and a point into part of a name.
- A ring has at most one group emptied, and only if keeping it would take an extra step.
- A demotion comes straight after its join when it should.
- The comments in the list are right.
- `--by-table` does gather the steps, in the order that's described above. On small tables, that's compared with a search of every legal order. So is the one heading for each table, in a plan with no `share` step.
- Each failure gets the right message, line number and exit code, and the question is asked when it should be.
- The command line is read as described, and the editor stays on the terminal.
- A signal hangs up the editor, and leaves alone the processes that were started beside it, within the limits above.
- A run on 100,000 mounts takes under a second, even if they're all in one stack or one chain of feeds. In 5,000 tables, a run takes 0.2 to 0.6 s, and `--by-table` adds 0.05 to 0.3 s. The slowest are those in which every group has to wait for its new peer.

The tests also compare plans with a full search on small tables, and read the printed lines back and follow them, using a model of their own.

## Changing the program

src/planner.stet lists the stages that make a plan, and is the place to start reading. NOTES.md has the rules that must always hold. Check a change with `stet prove --thorough`, and then `stet test --thorough --scripts`. To try the largest inputs, run slow/largest.sh with the full path of a release in `$PROGRAM`.
