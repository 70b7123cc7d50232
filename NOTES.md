# Notes

## Open questions
- **Should a hang-up spare a process that only has ".mounts" on its command line?** Today it ends a script's `tail -f host.mounts` along with the editor, since the name of the list's file isn't known until the editor has gone. Rule 5 has an exception for that. A closer match would change behavior, so it's for the owner to decide.

## Rules that must always hold
1. Following the steps in order gives exactly the list that I saved, in the editor or as a prepared list.
2. No shorter list of legal steps does that, so if I change nothing, I get no steps.
3. When a mount is demoted, its former peers stay together in their group, and it receives from them.
4. No step changes a mount that it doesn't name, leaves a slave with no group to receive from, or cuts a remaining group off from its feeder.
5. It runs nothing but my editor, and only reads my snapshot, my tables and my prepared list. It signals only the editor, any process below the editor or its script that has ".mounts" on its command line, and the processes that lead down to those. If the editor can't be told from a shell's other children, they're all hung up.
6. A mistake in my edit gives me no steps, and doesn't cost me the edit. Nor does an interruption, or a failure to write the steps.
7. Every mount in my tables is listed once, under a name of its own, with the propagation that its table gives.
8. No step empties a group that has a peer both in the snapshot and in my list, but for one group of each ring that it would take an extra step to keep.
9. A mount that joins a group only to become its slave is demoted by the very next step, if by then the group has a peer that takes no further step, or is an outside group.
10. `--by-table` prints the plan's steps and no others, each under the heading of its own mount's table.
11. With `--by-table`, a plan with no `share` step gets just one heading for each table that has steps, whenever some legal order allows that.

## Other rules

### Lists and snapshots
- A name that only looks like another, such as `data` with a no-break space after it, is a different name, and isn't refused.
- Names are compared exactly as written, so `/a` and `/a/` are two mounts, and stacked mounts in a snapshot need names of their own.
- A list is refused if it names a mount twice, or has a control character in a name. So is a name with bytes that aren't UTF-8, or with U+FFFD, which stands for them. In a comment of an edited or a prepared list, such bytes are harmless.
- A snapshot has to be UTF-8 throughout, even in its comments. A line ends with LF or CR LF, and a CR alone is a space.
- The edited list may be in any order, but needs every mount of the snapshot and no other. Deleting a line is a mistake, and doesn't mean "unchanged".
- A list names a group if it has a peer or a slave of it.
- Only one mistake in a list, or one fault in the tables, is reported. In a list it's the first, but a broken feed comes before a slave that has no group.

### Plans
- "Receive from it" in SPEC.md means the group: after a demotion, the former peers go on receiving from one another, as in Linux.
- A group's name is part of the state, so renaming a group moves each of its mounts.
- One stand-in visits every ring that needs one, even those whose groups it has nothing to do with, since that's shortest.
- A group only holds its peers back for its own sake if the plan would otherwise break rule 8. Then all such groups do, so other steps may move too.

### The editor
- At "Edit it again?", Enter means yes, and the end of the input means no.
- If the editor exits with an error there are no steps, and anything that it saved is kept in a file that the message names.
- A rejected list that couldn't be saved can still be edited again.
- The editor and the question read standard input, so a script can answer them, and `xargs` needs `-o`. Only if the snapshot or a table came from there do they read the terminal instead.
- While the editor is open, Ctrl-C is for the editor alone.
- When the editor is hung up, its script doesn't go on to its next command, unless the script catches or ignores SIGHUP.
- With no editor set, the program says so, and doesn't guess one.

### The kernel's tables
- A table needn't be UTF-8. Its lines end with LF or CR LF, and two spaces in a row have an empty field between them.
- A table of nothing but empty lines has no mounts, and is refused too.
- IDs and group numbers may have any number of digits, and are compared as written, so `5` and `05` differ. The parent's ID isn't looked at.
- A label comes from the path as it was typed, so /proc/self/mountinfo gives `self`, and ./mountinfo gives `.`.
- Points are compared once they're escaped, so a raw escape character and a written `\033` count as the same point.
- A peer with no master disagrees with a peer that has one. A group that's its own master is a circle.
- A line with two different `shared:` tags, or two different `master:` tags, is refused with exit code 2.
- An unbindable mount is listed as private, so leaving it private takes no step.

### `--by-table`
- Rules 1, 4, 8 and 9 outrank the gathering. If it can't simply sort the steps, it aims first for the fewest headings, then for the command line's order of the tables, and last for the order of each table's steps.
- It may leave another group of a ring empty than the plain plan does.
- It gathers the steps before any demotion is moved up. So a demotion may follow its join in the plain plan, and come later under its heading, if the peer that stays hasn't joined by then.
