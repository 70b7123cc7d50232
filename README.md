# Propagation Change Planner

Opens the propagation of each mount in your editor, then prints the shortest ordered list of share, slave and private steps that turns a snapshot into what you saved. It runs none of them.

Build it with `stet release -o out/propagation-planner`.

## Using it

A snapshot has a line for each mount:

    # mounts.txt
    host:/srv  shared data
    box1:/srv  slave data
    box2:/srv  private

A mount or a group is named by any one word, so write a space as `\040`, as mountinfo does. A word that starts with `#` begins a comment. Every slave's group needs a shared mount.

    out/propagation-planner mounts.txt

prints the same list and opens it in `$VISUAL` or `$EDITOR`. Change `host:/srv` to `slave data` and `box2:/srv` to `shared data`, save and quit, and you get:

    share box2:/srv data
    slave host:/srv

Only the steps go to standard output, so you can add `> plan.txt`. The exception is a run with no terminal, where your editor prints there too unless you redirect it, as in `EDITOR='ed >&2'`. To pipe a snapshot in, name it `/dev/stdin`.

If your list has a mistake, it's kept in a file, and you're asked whether to edit it again. It's kept too if the steps can't be written, or the run is interrupted. To plan from a kept list, run again with `VISUAL='cp FILE'`.

| Step | What it does |
|-|-|
| `share MOUNT GROUP` | Makes the mount a peer in GROUP, starting the group if need be. The mount leaves whatever it was in. |
| `slave MOUNT` | Demotes a shared mount to a slave of its own group. Any other mount has to join the group first. |
| `private MOUNT` | Makes the mount private. |

No step may leave a slave without a shared mount to receive from. So a group's last peer waits until its replacement has joined. When groups wait on each other in a ring, as when two swap their only peers, **another mount joins one of them for a moment** as a stand-in, and would share its events meanwhile. The stand-in is a mount that you're moving anyway, or else a slave of one of those groups.

The exit code is 0 for a plan, even an empty one, 1 if the editing failed or was given up, 2 for a bad command line or snapshot, and 3 if the steps couldn't be written. An interrupted run ends by its signal.

## How sure it is

The proofs rest on two definitions: src/model.stet says what a step does, and src/wording.stet says what a line of text means. The claims about a whole run are in src/main.stet.

**Proved,** from the snapshot's text and the text that your editor saved last, to the text that's printed
- If a run ends with a plan, following the printed lines in order turns the snapshot into exactly what you saved.
- No shorter list of legal steps does.
- A valid snapshot is opened in the editor as it is, and every valid edit of it gets a plan, unless the editor, its file or the output fails, or the run is interrupted. Reading the lists, planning and wording the steps can't crash, and planning always ends.
- A list that's saved unchanged gets no steps, and nor does one with a mistake.
- A step changes only the mount that it names, and never leaves a slave without a group.
- A demoted mount receives from its former group, whose other peers all stay in it.
- At most one mount that you didn't edit takes a step, and it's a slave.
- The program starts nothing but your editor, and removes no file but the temporary ones that it made. The compiler also checks that it opens no other file for writing, so it leaves the snapshot alone.

Each run also follows its own steps and checks their number before it prints them. Both checks are proved to pass.

**Where the proofs stop**
- They take Stet's standard library on trust, which reads the snapshot, runs the editor and hands back what it saved. They suppose that memory doesn't run out.
- They don't cover what the editor itself does or prints.
- They're about the model. Nothing compares it with a real kernel.

**Only tested**
- That a list that got no plan is kept, or printed if it can't be saved. The tests end a run in each way, fail each disk call in turn, send signals at each stage and cut the power afterward. `kill -9` or a power cut can still lose the list between the editor's exit and the save that follows at once.
- The messages, their line numbers, the question, and which failure gets which exit code.
- The command line, and keeping the editor on the terminal.
- Speed: 100,000 mounts take under a second.

The tests also compare plans with a full search on small tables, and read the printed lines back and follow them, using a model of their own.
