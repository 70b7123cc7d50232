# Propagation Change Planner

Opens the propagation of each mount in your editor, then prints the shortest ordered list of share, slave and private steps that turns a snapshot into what you saved. It runs none of them.

Build it with `stet release -o out/propagation-planner`.

## Using it

A snapshot has a line for each mount:

    # mounts.txt
    host:/srv  shared data
    box1:/srv  slave data
    box2:/srv  private

A mount or a group is named by any one word, so write a space as `\040`, as mountinfo does. A word that starts with `#` begins a comment. Every slave's group needs a shared mount.

    out/propagation-planner mounts.txt

prints the same list and opens it in `$VISUAL` or `$EDITOR`. Change `host:/srv` to `slave data` and `box2:/srv` to `shared data`, save and quit, and you get:

    share box2:/srv data
    slave host:/srv

Only the steps go to standard output, so you can add `> plan.txt`. If your list has a mistake, it's kept in a file, and you're asked whether to edit it again.

| Step | What it does |
|-|-|
| `share MOUNT GROUP` | Makes the mount a peer in GROUP, starting the group if need be. The mount leaves whatever it was in. |
| `slave MOUNT` | Demotes a shared mount to a slave of its own group. Any other mount has to join the group first. |
| `private MOUNT` | Makes the mount private. |

No step may leave a slave without a shared mount to receive from. So a group's last peer waits until its replacement has joined. When groups wait on each other in a ring, as when two swap their only peers, **another mount joins one of them for a moment** as a stand-in, and would share its events meanwhile. The stand-in is a mount that you're moving anyway, or else a slave of one of those groups.

The exit code is 0 for a plan, even an empty one, 1 if the editing failed or was given up, 2 for a bad command line or snapshot, and 3 if the steps couldn't be written.

## How sure it is

The model of propagation is src/model.stet.

**Proved**
- A step changes only the mount that it names, and never leaves a slave without a group.
- A demoted mount receives from its former group, whose other peers all stay in it.
- A desired state that equals the snapshot gets no steps.

**Checked on every run,** before any step is printed. The checks are proved right, and the program stops if one fails.
- Following the steps gives exactly the desired state.
- No shorter list of legal steps does.

The compiler checks that the program starts nothing but your editor.

**Only tested**
- That the planner always finds a plan that passes those checks. It's compared with a full search on small tables, and run on generated ones and on 100,000 mounts, which take under a second.
- That at most one mount that you didn't edit takes a step, and that it's a slave.
- Reading the lists and writing the steps as text.
- Working with the editor, keeping a rejected list, and leaving the snapshot alone.
