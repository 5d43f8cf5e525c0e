# Notes

## What must always hold
1. Whichever two tables I lose, I get back exactly their acknowledged keys and values. An update is acknowledged once both backups have applied it, and I keep it until then. A backup counts as one of the two losses, but not just because an earlier recovery wasn't installed on it.
2. A backup never holds more value slots than the largest table.
3. Delivering an update, a notice or an admission again changes nothing, and it's called a repeat however late it comes, even if the cell has grown since.
4. Recovery refuses survivors that haven't seen the same updates, even with equal counts and no backup to spare, and doesn't hand me a wrong table.
5. An update, a recovery, a step of one, a notice, an admission or a correction of a size that's refused changes nothing.
6. An update costs a backup the same parity work, and its table the same hashing, however large the tables are. A backup doesn't grow with the number of updates.
7. Once a recovery's backups are installed, or the surviving ones have accepted its notice, a late update from a table that I've lost can't spoil the one that took its place. I see to that before a rebuilt table makes a change.
8. Restarting from a saved table never makes recovery hand me contents that the table never had.
9. A backup never applies an update that follows changes other than the ones it has.
10. Updates, tables, backups, stepwise recoveries and notices that one build saved or sent mean the same to the next, and the same changes get the same hash.
11. My keys have to be ones that `bytes` can write, even in a cell that never saves or sends anything.
12. I can add the package as README.md says, and build and release my program or library, with no step failing. My library can be released for other languages, and added to a program. Adding either reports nothing as not proved, whether or not my program imports it yet, and whatever my keys are.
13. Until it finishes, a stepwise recovery holds at most twice as many value slots as the largest table it has known of, however many controllers or updates there are.
14. If I follow README.md's steps for a stepwise recovery, no acknowledged update is lost, however changes and deliveries fall between them, even if I abandon it and begin again.
15. If nothing changes meanwhile, a stepwise recovery leaves me exactly the tables and backups that `recover` gives.
16. Checksums are my job, on all the bytes that I save or send. The package adds none, and damaged bytes may still decode.
17. After both steps of a join, every table and backup has the same bytes as if the newcomer had been there from the start.
18. Joining changes no older table's keys, values or history, and no backup's slots. The older controllers keep changing their tables throughout.
19. If I follow README.md's steps, no outdated table or backup goes into use, whether it comes from a save, a join or a recovery that's finished again.
20. README.md's steps are safe wherever they're cut short, and whichever machines restart. Neither costs me a backup that's saved as they say.
21. Correcting a table's size makes no update, and changes no keys, values or history. The table then has the same bytes as if it had always had that size.

Rules 4, 8 and 9 rest on a hash, and README.md says how rarely it misses. Rule 1 rests on README.md's steps for recovering across machines, for a loss during a join, and for saving and restarting. It then holds wherever a machine restarts from what it was told to save.

## Other rules
- A `put` of the value that a key already has is still an update, and has to be delivered.
- A rebuilt table has an unacknowledged update too, if every surviving backup had applied it. If just one of two had, recovery refuses until the other has it.
- An update from a table that has since been rebuilt is refused as `:superseded` if it's numbered past the rebuild. Otherwise it's a repeat, or `:diverged` if it has the backup's latest number and isn't that update.
- An update that leaves a gap is refused as `:out_of_order`, even if its table has diverged.
- Each rebuild of a table adds 8 bytes to its history for good, in the table and in each backup.
- Recovery refuses a table that either backup knows to have been replaced, even if it has all the same updates.
- Recovery with nothing lost succeeds if the survivors agree. It only puts them in order, and tells a backup of any rebuilds that it missed.
- With both backups lost, there's nothing to check the tables against, so they're backed up as they are.
- Beginning a stepwise recovery is refused as `:not_one_cell` if a lost controller is named twice or isn't in the cell. Copies from two cells of the same size are only refused later, as a `:disagreement`.
- A table that's handed in with the copies' history but other keys is refused at once, as `:damaged`.
- If one copy finds a gap before an update and the other refuses it for another reason, the recovery gives that other reason, since filling the gap wouldn't help. If they have two other reasons, it gives the plain copy's.
- Finishing doesn't use a recovery up. It can take a lost table's late update, and finish again.
- A notice with nothing to teach a backup is a repeat even the first time, as when only the other backup was lost.
- A backup also refuses a new notice if it knows the rebuilt table to have been replaced, or if it missed a survivor's earlier rebuild and has since applied a late update from the table that was lost then.
- A notice whose rebuilds a backup has at the same counts, but after different changes, is refused only until the rebuilt table's next update. After that it's called a repeat, since backups keep no log.
- Once a backup has admitted a newcomer, a notice from before the join is a repeat if it has nothing to teach, and is otherwise refused as `:not_one_cell`.
- A backup doesn't know which controllers joined later. So admitting the empty table of one that was there from the start is a repeat too, if that table is the last of its own cell.
- A correction can make a table's size larger as well as smaller.
