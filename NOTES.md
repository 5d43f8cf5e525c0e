# Notes

## Open questions
- **What does "acknowledged" mean?** Here an update is acknowledged once both backups have applied it. A rebuilt table has the updates that the surviving backups applied. So it has every acknowledged one, and it has an unacknowledged one only if every surviving backup had applied that too. Undoing such an update would need old values, which a backup has no room for.
- **What if a controller is lost while only one backup has its update?** Recovery refuses, since the backups disagree, until the other backup has been given that update. A backup can't keep updates without holding more values than SPEC.md allows, so keeping them until they're acknowledged is the caller's job.
- **Do the backups count among the "two lost tables"?** Here they do: two controllers' tables, one and a backup, or both backups.

## What must always hold
1. Whichever two tables I lose, I get back exactly their acknowledged keys and values.
2. A backup never holds more value slots than the largest table.
3. Delivering an update again changes nothing.
4. Recovery refuses survivors that haven't seen the same updates, and doesn't hand me a wrong table.
5. An update or a recovery that's refused changes nothing.
6. An update costs a backup the same parity work, however large the tables are.
7. A late update from a table that I've lost can't spoil the one that took its place.

## Other rules
- A `put` of the value that a key already has is still an update, and has to be delivered.
- An update from a table that has since been rebuilt is a repeat if the rebuilt table includes it, and is otherwise refused as `:superseded`.
- Each rebuild of a table adds 8 bytes to its history for good, in the table and in each backup.
- Recovery with nothing lost succeeds if the survivors agree, and only puts them in order.
- With both backups lost, there's nothing to check the tables against, so they're backed up as they are.
