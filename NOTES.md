# Notes

## Open questions
- **Who receives after a demotion?** SPEC.md says that the other members of the former peer group "still form one peer group and receive from it". We read "it" as the group: they go on receiving from one another, and the demoted mount receives from them, as in Linux. If "it" meant the demoted mount, a group would be the slave of a mount, which none of the spec's three states can say.
- **May a step take away the last peer of a group that has slaves?** Linux allows it, and quietly makes the slaves private. Here it isn't a legal step, so a step only ever changes the mount that it names. "Shortest" means among legal steps.
- **Does a group's name matter?** We take "exactly the edited state" to include it, so renaming a group moves each of its mounts.
- **Is a shorter plan worth a stand-in?** We take "no shorter list" strictly, so one stand-in visits every ring, even those whose groups it has nothing to do with. A slave of each ring would keep the groups apart, for up to one more step a ring.
- **Should a name that only looks like another be refused?** `data` with a no-break or zero-width space after it is a new group, so the mount leaves `data` by a step that looks right. The alternative is to refuse invisible characters, and have users escape them in real paths.
- **With no terminal at all, where should the editor's output go?** Today it goes to standard output, so under cron `ed` puts its byte counts ahead of the steps, and the exit code is still 0. `EDITOR='ed >&2'` avoids that. std/user has no option for it, so the alternatives are to rewrite the user's editor command, or to refuse to run without a terminal.

## Rules that must always hold
1. Following the steps in order gives exactly the state that I saved in the editor.
2. No shorter list of steps does that.
3. When a mount is demoted, its former peers stay together in their group, and it receives from them.
4. No step changes a mount that it doesn't name, or leaves a slave with no group to receive from.
5. If I change nothing, I get no steps.
6. It runs nothing but my editor, and leaves my snapshot alone.
7. A mistake in my edit gives me no steps, and doesn't cost me the edit. Nor does an interruption, or a failure to write the steps.

## Other rules
- Names are compared exactly as written, so `/a` and `/a/` are two mounts, and stacked mounts need names of their own.
- A list is refused if it names a mount twice, or has a control character in a name. So is a name with bytes that aren't UTF-8, or with U+FFFD, which stands for them in the editor's text and in a kept list.
- A snapshot has to be UTF-8 throughout, even in its comments. A line ends with LF or CR LF, and a CR alone is a space.
- The edited list may be in any order, but needs every mount of the snapshot and no other. Deleting a line is a mistake, and doesn't mean "unchanged".
- Only the first mistake in a list is reported.
- At "Edit it again?", Enter means yes, and the end of the input means no.
- If the editor exits with an error there are no steps, and anything that it saved is kept in a file that the message names.
- If a list that has to be kept can't be saved, it's printed on standard error instead. A rejected one can still be edited again.
- The editor and the question read standard input, so a script can answer them, and `xargs` needs `-o`. Only if the snapshot came from there do they read the terminal instead.
- While the editor is open, Ctrl-C is for the editor alone. A hang-up or SIGTERM hangs the editor up too, and what it had saved is kept.
- With no editor set, the program says so, and doesn't guess one.
