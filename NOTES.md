# Notes

## What must always hold
1. Whichever two parts I lose, I get back each table with exactly its acknowledged keys and values. If I follow README.md's steps, that holds however changes and deliveries fall between them, wherever they're cut short or abandoned, and whichever machines restart. None of that costs me a backup that's saved as they say, even one that a recovery wasn't installed on.
2. A backup never holds more value slots than the largest table. Until it finishes, a stepwise recovery holds at most twice as many as the largest table it has known of, however many controllers or updates there are.
3. Delivering an update, a notice or an admission again changes nothing, and it's called a repeat however late it comes, even if the cell has grown since.
4. Recovery never hands me contents that a table never had, even after a restart from a saved table. It refuses survivors that haven't seen the same updates, even with equal counts and no backup to spare.
5. A backup never applies an update that follows changes other than the ones it has.
6. A call that's refused changes nothing.
7. An update costs a backup the same parity work, and its table the same hashing, however large the tables are. A backup doesn't grow with the number of updates.
8. Once a recovery's backups are installed, or the surviving ones have accepted its notice, a late update from a table that I've lost can't spoil the one that took its place. I see to that before a rebuilt table makes a change.
9. If I follow README.md's steps, no outdated table or backup goes into use, whether it comes from a save, a join or a recovery that's finished again.
10. If nothing changes meanwhile, a stepwise recovery leaves me exactly the tables and backups that `recover` gives.
11. A join or a correction of a size makes no update, and changes no table's keys, values or history, and no backup's slots. The older controllers keep changing their tables throughout. Afterward, each part has the same bytes as if it had always had its new size, with any newcomer there from the start.
12. Updates, tables, backups, stepwise recoveries and notices that one build saved or sent mean the same to the next, and the same changes get the same hash. Checksums on those bytes are my job.
13. With any keys that README.md allows, I can add the package, and build and release my program or library, with no step failing. My library can be released for other languages, and added to a program. Adding either reports nothing as not proved, whether or not my program imports it yet.

Rules 4 and 5 rest on a hash, and README.md says how rarely it misses.

## Other rules
- A `put` of the value that a key already has is still an update, and has to be delivered.
- A rebuilt table has an unacknowledged update too, if every surviving backup had applied it. If just one of two had, recovery refuses until the other has it.
- An update from a table that has since been rebuilt is refused as `:superseded` if it's numbered past the rebuild. Otherwise it's a repeat, or `:diverged` if it has the backup's latest number and isn't that update.
- An update that leaves a gap is refused as `:out_of_order`, even if its table has diverged.
- Each rebuild of a table adds 8 bytes to its history for good, in the table and in each backup.
- Recovery with nothing lost succeeds if the survivors agree. It only puts them in order, and tells a backup of any rebuilds that it missed.
- With both backups lost, there's nothing to check the tables against, so they're backed up as they are.
- Beginning a stepwise recovery is refused as `:not_one_cell` if a lost controller is named twice or isn't in the cell. Copies from two cells of the same size are only refused later, as a `:disagreement`.
- If one copy finds a gap before an update and the other refuses it for another reason, the recovery gives that other reason, since filling the gap wouldn't help. If they have two other reasons, it gives the plain copy's.
- Finishing doesn't use a recovery up. It can take a lost table's late update, and finish again.
- A notice with nothing to teach a backup is a repeat even the first time, as when only the other backup was lost, and even if the backup has admitted a newcomer since. Any other notice from before a join is refused as `:not_one_cell`.
- A backup also refuses a new notice if it knows the rebuilt table to have been replaced, or if it missed a survivor's earlier rebuild and has since applied a late update from the table that was lost then.
- A notice whose rebuilds a backup has at the same counts, but after different changes, is refused only until the rebuilt table's next update. After that it's called a repeat, since backups keep no log.
- A backup doesn't know which controllers joined later. So admitting the empty table of one that was there from the start is a repeat too, if that table is the last of its own cell.
- A refused notice or admission prints a recovery's words, such as "the survivors disagree on controller 4's updates" for a number that's taken.
