# Reviews

## 2027-01-08, at ac42941
**No bug found.**

### What was tried
Each was a program outside the project that added the package as README.md says.
- Random changes, repeats, joins and both kinds of recovery, against plain Maps, with parts sent as bytes. That covered 15 kinds of key, values from 0 bytes to 4 MiB, and cells that grew from 1 to 255.
- Every pair of losses at every point of a join from four controllers to five, followed by README.md's steps.
- Releases of the program with 15 kinds of key, and of three that each play one machine: a backup, a controller, and one that only finishes a recovery.
- A saved backup cut short at each byte and with each bit flipped, a newcomer's table with each byte changed, and bytes read as the wrong type.
- Times with 10 and 1,000,000 keys a table. 252 joins took under 0.1 ms with either, and a stepwise recovery of the larger took 0.2 s.

### Gaps for the owner to decide
All were seen, and none breaks a stated rule. Each starts from four controllers, where table 0 has a=01.

1. **A power cut can leave two lost tables unrecoverable, though both backups survive.** Table 0 puts b=09. The first backup applies it and saves itself, and then restarts before passing it on, as tables 0 and 1 are lost. Both kinds of recovery refuse with `:disagreement(0)`, and leaving a backup out gives `:too_many_lost`. README.md says that each sender keeps an update. But "Starting from a saved backup" only asks a machine to save the backup, while a table's machine is told to save its unacknowledged updates too. Should it ask the same of the first backup's?
2. **Both backups can call an update a repeat that neither has.** Save table 0, and deliver a=05 and a=06. Restart from the saved table without README.md's comparison, and put z=09. Both answer `:repeated`, and the rebuilt table has no z. README.md warns of this.
3. **An old saved backup gives old contents, with no warning.** After a=06 is acknowledged, recovering table 0 from just a backup that was saved earlier gives a=01. With both backups lost, an old saved table is taken as it is, too. README.md and NOTES.md say so.
4. **With two tables lost, damage gives wrong tables.** 8 of a backup's 952 one-bit flips did, and none did with one table lost. README.md leaves checksums to the user.
5. **A size that's too large shows only when it's time to recover.** After `grow_cell_to(50)`, table 3's updates are still applied. Lose tables 0 and 1, and recovery refuses as `:not_one_cell`, or as `:too_many_lost` without table 3. README.md says that telling can't be undone, and gives no way out of this.
6. **A join that overtakes the rebuilding of just a backup isn't noticed.** The surviving backup admits controller 4, and then answers `:repeated` to a notice for four that it has never seen. The rebuilt backup refuses the newcomer's updates until it admits it too. NOTES.md gives this rule, but README.md's row for `accept` leads one to expect `:not_one_cell`.
7. **A notice for other changes can be accepted.** A backup has table 0 rebuilt after a=05. It refuses a notice of a rebuild after a=06, but calls it a repeat once that table has made another update. NOTES.md says so.
8. **A refused admission prints a recovery's message.** A number that's taken gives "the survivors disagree on controller 4's updates".

## 2027-01-08, second review, at ff201dd
**One bug found.** No table came back wrong from undamaged bytes, when README.md's steps were followed.

### Bug: a library that uses the package can't be released for another language, or cleanly added to a program
**Input.** Outside the project, run `stet new cell package empty`, and in that folder `stet add DIR robots/fusion`, which passes. Make this cell.stet. Its first line is the starter's own.

```stet
pub module

import robots/fusion { Backup, Table }

export fn slots_after_a_put() -> Int {
  var tables: List<Table<Text, 2>> = [Table.new(0, 1, 7)]
  var backup = Backup.new(:plain, tables) catch _ { return -1 }
  _ = backup.apply(tables[0].put("elbow", [4, 5])) catch _ { return -1 }
  backup.slot_count()
}
```

Then do either of these:
1. Run `stet accept cell.stet`, and `stet release --lib c cell.stet -o dist`.
2. In a new program beside it, from `stet new user tool empty`, run `stet add ../cell robots/cell`.

**The right answer.** Both pass. SPEC.md asks for a package that others import. NOTES.md's rule 12 says that I can add it, build and release with no step failing, and with nothing reported as not proved. The rule says "my program", but nothing excludes a library, and the errors are in fusion's files, which a user can't mend.

**What happened.** The release exits with status 1, and "FAILED: 4 errors. Nothing was built." The add exits with status 3, "NOT PROVED" and "add: NOT READY", as in the ticket "Adding the package to a program now fails". Both print:

> deps/robots.fusion/updates.stet:100:31: error: unproved: This index may be out of range, and `must only panic explicitly` covers it. This is in package `robots/fusion`. Its author needs to fix it. Also at 102:52, 106:31, 108:31.

- The release also fails for Python, Rust, Go, JavaScript and Wasm, with `--fresh` or `--thorough`, and after `stet prove deps`, which passes.
- The add also fails with `pub fn` in place of `export fn`. The library's own plain `stet release` passes, so its author gets no warning.
- Adding a library that makes every call gives 32 errors, in updates.stet, recovery.stet, stepwise.stet and notices.stet.
- Both steps pass without the call of `apply`. The release passes without `pub module`, but Stet programs can't then import the library.
- The same function releases in a program with a `main`, even after the add that failed. There, and from `stet build --lib js`, it rightly gives 1.

### What else was tried
Each was a program outside the project, and none showed a bug.
- Random changes and both kinds of recovery against plain Maps, with 16 value sizes around the vector widths. A plain build, `--dev`, `--min`, `--no-avx512`, JavaScript and Wasm all gave the same backups. Some calls passed a table's own keys and values back to it.
- The same with odd keys, such as `()`, empty records, nested optionals, Frozen, Box, Decimal, i128, Duration, Uuid and a text of 70,000 bytes. A program with four kinds of key was released, and slow/proving.sh passes.
- One saved cell, changed and recovered in turn by the builds at 40061c4, c925ffe, 14b5337, ff201dd and 40061c4 again. It had the same bytes as with today's build alone.
- Every other value of each byte of a recovery, a notice and each kind of update. None panicked, and none gave a wrong table with a backup to spare.
- Keys that come and go, in patterns that could defeat a hash. Peak memory was 14 MB after both 100,000 and 50 million keys, with 100 held at a time.
- 70,000 rebuilds of two tables, and then a repeat and a late update from before each.

### More gaps for the owner to decide
All were seen. The first two start from four controllers, where table 0 has a=01.

1. **Finishing an old recovery again gives an old table, and both backups accept its notice.** Lose table 0, hand in the others, and save the recovery. Finish it, put the table into use, and have a=05 and a=06 acknowledged. Then finish the saved recovery, as its machine might after a restart or a repeated message. Both backups answer `:repeated`, so step 6 seems to allow installing its table, which has a=01. That table's z=09 is then `:repeated` by both, and the next recovery has no z. The comparison in "Starting from a saved table" would catch it. Should README.md ask for that here, or say that a recovery's parts go into use only once? Likewise, `admit` answers `:repeated` to a newcomer that restarts from its saved empty table after two puts, and its next put is dropped as a repeat.
2. **If installing `recover`'s backups is cut short, one late update can make both lost tables unrecoverable.** Lose tables 0 and 1 with a=09 on its way, recover, and install only the second backup. The first then applies a=09, and the second refuses it as `:superseded`. Both kinds of recovery now give `:disagreement(0)`, and leaving a backup out gives `:too_many_lost`. Step 2 of "Across machines" forbids that update. But step 4 says that a backup that wasn't reached "is still good", and nothing says that the pause has to outlast a restart.
3. **A key's type can't contain itself.** With `type Frame = world | child(Frame, Text)`, a call of `put` doesn't compile. README.md allows "any type that a Map accepts and `bytes` can write". A Map accepts this one, and `bytes.encode_deep_to` writes it, though `bytes.encode` doesn't.
