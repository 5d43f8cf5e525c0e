# Reviews

## 2027-01-08, at ac42941
**No bug found.**

### What was tried
Each was a program outside the project that added the package as README.md says.
- Random changes, repeats, joins and both kinds of recovery, against plain Maps, with parts sent as bytes. That covered 15 kinds of key, values from 0 bytes to 4 MiB, and cells that grew from 1 to 255.
- Every pair of losses at every point of a join from four controllers to five, followed by README.md's steps.
- Releases of the program with 15 kinds of key, and of three that each play one machine: a backup, a controller, and one that only finishes a recovery.
- A saved backup cut short at each byte and with each bit flipped, a newcomer's table with each byte changed, and bytes read as the wrong type.
- Times with 10 and 1,000,000 keys a table. 252 joins took under 0.1 ms with either, and a stepwise recovery of the larger took 0.2 s.

### Gaps for the owner to decide
All were seen, and none breaks a stated rule. Each starts from four controllers, where table 0 has a=01.

1. **A power cut can leave two lost tables unrecoverable, though both backups survive.** Table 0 puts b=09. The first backup applies it and saves itself, and then restarts before passing it on, as tables 0 and 1 are lost. Both kinds of recovery refuse with `:disagreement(0)`, and leaving a backup out gives `:too_many_lost`. README.md says that each sender keeps an update. But "Starting from a saved backup" only asks a machine to save the backup, while a table's machine is told to save its unacknowledged updates too. Should it ask the same of the first backup's?
2. **Both backups can call an update a repeat that neither has.** Save table 0, and deliver a=05 and a=06. Restart from the saved table without README.md's comparison, and put z=09. Both answer `:repeated`, and the rebuilt table has no z. README.md warns of this.
3. **An old saved backup gives old contents, with no warning.** After a=06 is acknowledged, recovering table 0 from just a backup that was saved earlier gives a=01. With both backups lost, an old saved table is taken as it is, too. README.md and NOTES.md say so.
4. **With two tables lost, damage gives wrong tables.** 8 of a backup's 952 one-bit flips did, and none did with one table lost. README.md leaves checksums to the user.
5. **A size that's too large shows only when it's time to recover.** After `grow_cell_to(50)`, table 3's updates are still applied. Lose tables 0 and 1, and recovery refuses as `:not_one_cell`, or as `:too_many_lost` without table 3. README.md says that telling can't be undone, and gives no way out of this.
6. **A join that overtakes the rebuilding of just a backup isn't noticed.** The surviving backup admits controller 4, and then answers `:repeated` to a notice for four that it has never seen. The rebuilt backup refuses the newcomer's updates until it admits it too. NOTES.md gives this rule, but README.md's row for `accept` leads one to expect `:not_one_cell`.
7. **A notice for other changes can be accepted.** A backup has table 0 rebuilt after a=05. It refuses a notice of a rebuild after a=06, but calls it a repeat once that table has made another update. NOTES.md says so.
8. **A refused admission prints a recovery's message.** A number that's taken gives "the survivors disagree on controller 4's updates".
