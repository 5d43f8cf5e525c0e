# Notes

## Open questions
- **Should the package itself notice damaged bytes?** Here it's left to the caller's checksum. One flipped bit in an update, or in a backup when there's none to spare, can make recovery succeed with a key or a value that nobody stored. A checksum on each update, table and backup would catch that as it's read, but would change the saved bytes (rule 10).

## What must always hold
1. Whichever two tables I lose, I get back exactly their acknowledged keys and values. An update is acknowledged once both backups have applied it, and I keep it until then. A backup counts as one of the two losses, but not just because an earlier recovery wasn't installed on it.
2. A backup never holds more value slots than the largest table.
3. Delivering an update again changes nothing, and it's called a repeat however late it comes.
4. Recovery refuses survivors that haven't seen the same updates, even with equal counts and no backup to spare, and doesn't hand me a wrong table.
5. An update or a recovery that's refused changes nothing.
6. An update costs a backup the same parity work, and its table the same hashing, however large the tables are. A backup doesn't grow with the number of updates.
7. Once a recovery's backups are installed, a late update from a table that I've lost can't spoil the one that took its place. I install them before a rebuilt table makes a change.
8. Restarting from a saved table never makes recovery hand me contents that the table never had.
9. A backup never applies an update that follows changes other than the ones it has.
10. Updates, tables and backups that one build saved or sent mean the same to the next, and the same changes get the same hash.
11. My keys have to be ones that `bytes` can write, even in a cell that never saves or sends anything.
12. I can add the package as README.md says, and build on it, with no step failing. Adding it reports nothing as not proved, whether or not my program imports it yet, and whatever my keys are.

Rules 4, 8 and 9 rest on a hash, and README.md says how rarely it misses. Rule 1 rests on README.md's steps for recovering across machines, and for starting from a saved table or backup.

## Other rules
- A `put` of the value that a key already has is still an update, and has to be delivered.
- A rebuilt table has an unacknowledged update too, if every surviving backup had applied it. If just one of two had, recovery refuses until the other has it.
- An update from a table that has since been rebuilt is refused as `:superseded` if it's numbered past the rebuild. Otherwise it's a repeat, or `:diverged` if it has the backup's latest number and isn't that update.
- An update that leaves a gap is refused as `:out_of_order`, even if its table has diverged.
- Each rebuild of a table adds 8 bytes to its history for good, in the table and in each backup.
- Recovery refuses a table that either backup knows to have been replaced, even if it has all the same updates.
- Recovery with nothing lost succeeds if the survivors agree. It only puts them in order, and tells a backup of any rebuilds that it missed.
- With both backups lost, there's nothing to check the tables against, so they're backed up as they are.
