# fusion
Protects up to 255 live keyed tables with just two backups, and rebuilds any two that are lost. It was made for a robot cell whose controllers have no room to mirror each other's tables.

A backup stores one finite-field sum of all the tables' values, slot by slot, and a list of each table's keys. A removal moves a table's last entry into the hole, so a backup has only as many value slots as the largest table. Each change is applied straight to the sums, with at most two multiply-and-adds of a value.

## Using it
Add the package with `stet add DIR robots/fusion`, where DIR is this folder. It passes, in a program or a library, and mentions a few dozen unproved guards. Your build keeps those as checks, and needn't prove them. This project [proves](#whats-proved) all but one, which takes 2^56 updates to one table.

```stet
import robots/fusion { Backup, Table }

fn main() {
  // Three controllers, with text keys and values of 2 bytes.
  var tables = List.filled_by(3, at => Table<Text, 2>.new(at, 3, Random.bytes(8).load_le64(0)))
  var backups: List<Backup<Text, 2>> = [Backup.new(:plain, tables), Backup.new(:weighted, tables)]

  // Each change returns an update, which is acknowledged once both backups have applied it.
  for update in [tables[0].put("elbow", [4, 5]), tables[1].put("jaw", [3, 0])] {
    for edit backup in backups { _ = backup.apply(update) }
  }

  tables.remove_range(0, 2)  // Two controllers are lost.
  fusion.recover(edit tables, edit backups)
  Console.print("{tables[0].entries["elbow"].map(byte => Int(byte))}")  // [4, 5]
}
```

demo/main.stet is a longer example. A key is any type that a Map accepts and `bytes` can write, so a type of your own needs `is Bytes`. A key's type can't contain itself, as a tree's does. All of a cell's values have the same number of bytes. The package does no input or output. To send an `Update`, a `Table`, a `Backup`, a `Recovery` or a `Notice` to another machine, use `bytes.encode` and `bytes.try_decode`, over a link that has its own checksum. Saved bytes need one too, since damaged ones may still decode.

| Call | What it does |
|-|-|
| `Table.new(controller, controller_count, nonce)` | Starts an empty table. Use a new nonce each time, so that backups can't mistake it for an earlier table. |
| `put(key, value)`, `remove(key)` | Change a table, and return the update. Removing an absent key returns none. |
| `entries` | A table's contents, as a read-only Map. |
| `Backup.new(parity, tables)` | Makes the `:plain` or the `:weighted` backup of all the tables, which needn't be empty. |
| `apply(update)` | Returns `:applied` or `:repeated`, or fails with `UpdateRefused`, as it does if an earlier update is missing (`:out_of_order`) or the table has made other changes than the backup has (`:diverged`). |
| `slot_count()`, `controller_count()`, `history(controller)` | Say how large a backup is, how large its cell is, and which of a controller's updates it has. |
| `shrink_to_fit()` | Frees the spare room that a backup keeps for growth. |
| `recover(edit tables, edit backups)` | Takes the survivors and adds what's missing, or fails with `RecoveryRefused`. A lost backup counts as one of the two losses. |

### Across machines
Have each machine save and start as [Saving and restarting](#saving-and-restarting) says. Run one recovery at a time, of either kind, and don't begin another while a part that the last one rebuilt can still arrive. Once you've called a part lost, keep it out of use, even if its machine starts again.

1. **Send each update along a chain:** from its controller to one backup, and from there to the other, which acknowledges it. The first passes on just what it applies or calls a repeat. Both senders keep the update until it's acknowledged, [even through a restart](#saving-and-restarting), and send it again as needed. That way, if controllers are lost, the second backup can always catch up with the first.
2. **Before `recover`,** finish any join that has begun, [correct any wrong size](#correcting-a-tables-size), pause changes, and deliver what the surviving controllers and the first backup's machine have kept. Then give the backups no more updates until the new ones are installed. `:disagreement` names a controller whose updates haven't all arrived or differ among the survivors, or whose table has already been replaced. If only one table is lost, you can instead call a backup that lags lost, and it's rebuilt too.
3. **After `recover`, install the first backup, and the second only once the first is saved.** The new ones refuse late updates from the lost tables. In the other order, the first could apply one that the second has shut out, and they'd never agree again. Each has to pass [the rule](#putting-a-table-or-a-backup-into-use) as it replaces the old one, in case an update got through.
4. **Then put the rebuilt parts into use,** also by the rule. A rebuilt backup joins the *end* of the chain, so if just one backup survived, that one is the first.
5. **If installing is cut short, or the rule keeps a part out,** drop what's left to install, and go back to step 2 with what the machines now have. A backup that wasn't reached is still good. So the pause needn't outlast a restart. If the first backup has been lost since, make sure that nothing you dropped can still arrive.

### Recovering while the cell runs
`recover` needs the whole cell stopped, and on one machine. A `Recovery` instead visits one controller at a time, and is about as large as the two backups. It replaces nothing that survived.

```stet
import bytes
import robots/fusion { Backup, Recovery, Table }

fn main() {
  var tables = List.filled_by(4, at => Table<Text, 2>.new(at, 4, Random.bytes(8).load_le64(0)))
  _ = tables[0].put("elbow", [4, 5])
  var chain: List<Backup<Text, 2>> = [Backup.new(:plain, tables), Backup.new(:weighted, tables)]

  // Controllers 0 and 1 are lost, with no updates on their way. The others keep theirs from now on,
  // and we begin with copies of the backups.
  tables.remove_range(0, 2)
  var message = bytes.encode(Recovery.begin(4, [0, 1], chain))

  for edit survivor in tables {
    // The cell keeps running.
    kept = [survivor.put("belt", [7, 0])]
    for edit backup in chain { _ = backup.apply(kept[0]) }

    // The recovery arrives at this controller, catches up with its table, and moves on.
    var recovery = bytes.try_decode<Recovery<Text, 2>>(message) else panic("damaged")
    for update in kept { _ = recovery.apply(update) }
    recovery.hand_in(survivor)
    message = bytes.encode(recovery)
  }

  // The backups accept the notice in the chain's order. A table then goes into use if it has the
  // same history as they do.
  rebuilt = (bytes.try_decode<Recovery<Text, 2>>(message) else panic("damaged")).finish()
  for edit backup in chain { _ = backup.accept(rebuilt.notice) }
  current = rebuilt.tables.filter(each => {
    chain.all(backup => backup.history(each.controller) == each.history)
  })

  tables = current + tables
  Console.print("{tables[0].entries["elbow"].map(byte => Int(byte))}")  // [4, 5]
}
```

| Call | What it does |
|-|-|
| `Recovery.begin(controller_count, lost, copies)` | Begins with the lost controllers and copies of the surviving backups, or fails with `:too_many_lost` or `:not_one_cell`. |
| `awaited()`, `slot_count()` | List the controllers whose tables it still needs, and say how large it is. |
| `apply(update)` | Lets the copies catch up. It returns `:applied`, `:repeated` or `:not_needed`, or fails with `UpdateRefused`. **None of these acknowledges the update.** |
| `hand_in(table)` | Takes account of a survivor. It fails with `:not_one_cell` if that isn't awaited, `:disagreement` if a copy has other updates from it, or `:damaged` if a copy has other keys. |
| `finish()` | Returns the rebuilt `tables` and `backups`, and a `notice`. It fails with `TableAwaited`, or with a `RecoveryRefused` of `:disagreement` or `:damaged`. |
| A backup's `accept(notice)` | Accepts with `:applied` or `:repeated`, or fails with `:disagreement`, or with `:not_one_cell` if the cell is of another size. One that it has accepted is still a repeat after a join. |

A call that's refused changes nothing, so you can try again.

Across machines, send updates along the chain as above, finish any join that has begun, and correct any wrong size. If a backup is lost, the other is *the first backup* from then on, and goes on applying updates. Nothing is acknowledged until there are two again, so the senders keep every update for the new one.

1. **Start keeping updates,** even once they're acknowledged, before you copy either backup. That includes those that are unacknowledged now. Each surviving controller keeps its own until its table is in. The first backup's machine keeps the lost tables' until step 6.
2. **Begin with new copies** of the surviving backups, made at any moments after that. Then `apply` the lost tables' updates that the first backup has kept, in order.
3. **Visit each controller that's awaited.** `apply` the updates that it has kept, in order, and `hand_in` its table before the next change.
4. **Finish.** If that rebuilds one backup, wait until the surviving one has caught up with it, so that its `history(controller)` has at least the same `count` for each controller. Otherwise the new one could have an update that nobody is left to send to the other.
5. **Give the notice to the first backup,** and to the second only once the first has accepted. In the other order, the first could apply a late update that the second has shut out, and they'd never agree again.
6. **Put the rebuilt parts into use by [the rule](#putting-a-table-or-a-backup-into-use),** once every surviving backup has accepted. A rebuilt backup joins the *end* of the chain, whichever its parity, and takes updates only from the machine before it. The senders send what they've kept again, as usual.

If something goes wrong:
- **The first backup refuses the notice.** Most likely, a lost table's late update got there before it. Don't give it to the second. Begin again, and the new table will have that update.
- **The second backup refuses it.** It lacks an update from the lost table that's named. Deliver what the first has kept, which it still takes, and give the notice again.
- **The notice is cut short, or its answer is lost.** Repeat step 5 with the same notice. A backup that has it says `:repeated`.
- **The recovery or its results are lost, or another part is, or you abandon it.** Drop its notice, and any rebuilt part that isn't yet in use, and begin again at step 1. That's safe even if a backup has accepted the notice. A part that's already in use is now a survivor.
- **The first backup is lost after a notice was sent.** Before you begin again, make sure that no abandoned notice can still arrive, as by closing its connections. It could shut out the table that you rebuild next.

### Adding a controller
A newcomer takes the next number, and joins while the older controllers keep changing their tables. A cell can grow to 255 controllers, and none leaves.

```stet
import robots/fusion { Backup, Table }

fn main() {
  var tables = List.filled_by(2, at => Table<Text, 2>.new(at, 2, Random.bytes(8).load_le64(0)))
  var chain: List<Backup<Text, 2>> = [Backup.new(:plain, tables), Backup.new(:weighted, tables)]

  // Controller 2 joins, which makes a cell of three.
  newcomer = Table<Text, 2>.new(2, 3, Random.bytes(8).load_le64(0))
  for edit backup in chain { _ = backup.admit(newcomer) }
  for edit older in tables { older.grow_cell_to(3) }
  if chain.all(backup => backup.history(2) == newcomer.history) { tables.push(newcomer) }

  update = tables[2].put("elbow", [4, 5])
  for edit backup in chain { _ = backup.apply(update) }

  tables.truncate(1)  // The newcomer and one other are lost.
  fusion.recover(edit tables, edit chain)
  Console.print("{tables[2].entries["elbow"].map(byte => Int(byte))}")  // [4, 5]
}
```

| Call | What it does |
|-|-|
| A backup's `admit(table)` | Admits the newcomer's empty table with `:applied`, or `:repeated` if it has that number with the same nonce. With another nonce, it fails with `:disagreement`. But first it fails with `:not_one_cell` if the table has made a change or been rebuilt, isn't the last of its own cell, or would skip a number. A refusal is a `RecoveryRefused`, and changes nothing. |
| A table's `grow_cell_to(controller_count)` | Tells it the cell's new size, and makes no update. A size that's no larger than its own changes nothing. |

Across machines, run one join at a time, and don't start one during a recovery.

1. **Start the newcomer's table,** for a cell that's one larger.
2. **Have the first backup `admit` it, and then the second.** If an answer is lost, send it again. Once both have admitted it, and it has passed [the rule](#putting-a-table-or-a-backup-into-use), the newcomer may make changes.
3. **Then tell each older table the new size.** Not sooner, since the join may yet be given up. If an answer is lost, tell it again.

If something goes wrong:
- **A part is lost during the join.** Finish steps 2 and 3 with the parts that survive, and then recover at the new size. Until then, both kinds of recovery refuse parts of different sizes as `:not_one_cell`.
- **The newcomer is lost during step 2.** Make its empty table again, with the nonce from a backup's `history(controller)`, and finish the join with that. Then recover it as a lost table. If no surviving backup has admitted it, make sure that its admission can't still arrive, and carry on at the old size.
- **A backup refuses with `:disagreement`.** An earlier newcomer has that number. Finish its join, as above, and then take the next. If the two backups have admitted different newcomers, count the second backup as lost.
- **A join overtakes a stepwise recovery.** Abandon the recovery, finish the join, and begin again at the new size.

### Correcting a table's size
A table that's been told a wrong size works as usual, until a recovery refuses it as `:not_one_cell`. Telling it a smaller one changes nothing, so that a late message can't undo a join.

| Call | What it does |
|-|-|
| A table's `correct_cell_size(controller_count)` | Gives it just that size, and makes no update. It fails with `CellTooSmall`, and changes nothing, if a cell of that size wouldn't have the table's own controller. |

Check the sizes before a recovery, or as soon as you suspect one:
1. **Finish any join that has begun,** and start no other until you're done. During one, the backups may give different sizes.
2. **Ask either backup for its `controller_count()`.** That's the right size. If both backups are lost, count the controllers instead.
3. **Correct each table whose `controller_count` differs,** and save it. It can keep changing meanwhile. Then try any step that was refused again.

### Putting a table or a backup into use
**The rule: a part goes into use only if its history equals that of each backup that's in use, and of any part that it would replace.** That goes for a table that's read from a save or has just been admitted, and for every table and backup that either kind of recovery hands you. A backup's answer to a notice or an admission is no substitute, since those are repeats however old the part is. If a backup's machine is restarting, wait for it.

- **For a table,** wait until the backups have any updates that were saved with it, or one is refused for good. Then compare its `history` with each backup's `history(controller)`. With both backups lost, you can only trust a table that was saved at each change.
- **For a backup,** compare `history(controller)` for every controller, once it has applied the updates that the first backup's machine has kept. That machine sends those together with its histories, so the cell can keep running. If no backup is in use, each controller sends its own instead, and the new backup's machine keeps the updates.
- **A backup that replaces another** may have more entries at the end of a `rebuilt_at`, since that's what it's installed for. Let no update in between comparing the two and replacing the old one.

Save a part that passes before you use it. One that differs is *outdated*. Drop it, along with any updates that were saved with it. If that leaves its place empty, it counts as one of the two losses, and you begin a new recovery. If the backups have different updates from an outdated table, and neither can catch up, leave out one of them too.

### Saving and restarting
Each save has to be all or nothing, and has to survive a power cut before the machine goes on.

| Machine | What it saves | What it does when it starts |
|-|-|-|
| A controller | Its table, the updates that it's keeping, and whether a recovery has asked it to keep acknowledged ones. It saves them together, before it sends an update or an admission, or answers any step. | If it's a newcomer whose table is still unused, it has the backups admit that again. It sends its kept updates again, and follows the rule before it makes a change or counts as a survivor. With no saved table, its table is lost. |
| The first backup's | Its backup, its place in the chain, **the updates that it's keeping,** and whether a recovery has asked it to keep acknowledged ones. It saves them together, before it passes an update on or answers any step. | Its backup stays in use. It sends its kept updates to the second again, even if their tables are lost. |
| The second backup's | Its backup and its place in the chain, before it acknowledges an update or answers any step. | Its backup stays in use. |
| The one that runs a recovery or a join | It needn't save anything. It may save its latest `Recovery`, and erases that before it abandons it or begins another. | It finishes any join that a backup has admitted. Then it carries on with its saved recovery, whose parts have to pass the rule. If it has none, or a step is refused, it begins again for whatever is still lost. |

If a table that passes the rule is from before a join, tell it the cell's size again.

With those saves, any number of machines may restart at once, and no part is lost. A backup that's saved any less often is lost when its machine restarts, since recovery might give you a lost table's older contents from it.

A controller may save its changes less often, but then each of its restarts may cost you its table. It may also have sent updates that it no longer knows of, which the rule can't see while they're on their way. So **if a controller starts with no table, or one that may not be its latest,** it first makes sure that no backup can still receive what it sent, as by having its old connections closed. It also has any recovery abandoned that counts it as a survivor. If it can't make sure, its table is lost, and it only takes one from a recovery that began after it started.

### If an outdated table is used
If a table goes back and makes the very same changes again, they're repeats, and it carries on. If it makes different ones:
- A backup refuses as `:diverged` an update that has its latest number but isn't that update, and one that's numbered next but follows other changes. Sending it again won't help, so treat the table as lost.
- Recovery refuses survivors that have different updates from it, with a `:disagreement` that names the controller, even if their counts are equal.
- **A different update with a still older number may be called `:repeated`,** since backups keep no log. It isn't applied, and a rebuilt table won't have it. So `:repeated` only acknowledges an update if its table passed the rule.

These checks compare a 64-bit hash of all of a table's changes, made with XXH64. They miss by chance about once in 2^64 (1.8 × 10^19), for each update since the changes began to differ. The hash guards against accidents, and not against someone who chooses changes to defeat it. It sees a key as `bytes` writes it, so different keys need different bytes.

## Speed
Measured by bench/main.stet, on one core of a Xeon with AVX-512, where runs vary by up to half. An update's time covers the table and both backups, without encoding. The table hashes just the new value and any new key, and the backups hash nothing.

| Tables | Slots | Bytes in a value | An update | Recovering two tables |
|-:|-:|-:|-:|-:|
| 4 | 1,000 | 16 | 42 ns | 0.1 ms |
| 4 | 1,000 | 1,024 | 200 ns | 2 ms |
| 255 | 1,000 | 16 | 230 ns | 1.5 ms |
| 4 | 490,000 | 16 | 260 ns | 90 ms |

## What's proved
sums.stet says what it means to be *a backup of* some tables: it has each table's history and keys, and each slot is the weighted sum of their values. A *part* is a table or a backup.

**Recovery**
- Take a cell's tables and both backups of them, with no join under way, and lose any one or two parts. Recovery succeeds, and every table has exactly its keys and values. The survivors may come in any order.
- That holds too if a backup has missed a table's rebuilds, and the table hasn't changed since. So after a recovery, the old backups still protect the tables until a rebuilt one changes.
- Recovery succeeds only if every surviving table and backup has the same update counts and hashes as every surviving backup, and no backup knows a surviving table to have been replaced. If it's refused, it changes nothing.
- After any recovery that succeeds, both backups are backups of the tables that it hands back. Surviving tables are as they were, and a rebuilt one has the backups' history, with one more rebuild than either knew of.
- If a surviving backup called an update a repeat or `:superseded`, both backups do after the recovery. A lost table's updates that the backup didn't have are now `:superseded`. Later updates and recoveries don't undo either.

**Updates**
- `put` and `remove` change just their own key, and number their updates one after another. Each update says exactly how its table's keys and values changed, and carries its hash from before and after.
- The new hash is made from the old one, the kind of change, all the bytes of the value that's put, and all the bytes of a new key or else the slot of an old one.
- `Backup.new` makes a backup of any whole cell. A backup of some tables accepts the next update from any of them, and is then a backup of the tables with that change. It has exactly as many value slots as the largest of them.
- A repeated update is ignored, and so is never applied twice. The next update in order is accepted, unless it follows a hash other than the backup's or names a slot that its table doesn't have. No other is applied. An update that's ignored or refused changes nothing.
- An update is refused as `:diverged` just when it's next and follows another hash, or has the latest number and another hash. One from an unknown table gets another refusal, and one that's numbered past its table's rebuild is `:superseded`.

**Both together.** proved.stet has a cell that makes the real calls, and finishes each change or join on every part before anything else happens. After any run of changes, joins and losses of two parts, nothing has been refused, and each table holds just what was put in it. That includes a recovery that's only partly installed before the next one.

**Stepwise recovery**
- It begins just when the parts are of one cell, and at most two are lost. As it takes updates and tables, each copy keeps the right sums for the tables that aren't in yet.
- It has at most twice as many value slots as the largest table, counting each table as it was handed in, or else as a copy knows it.
- A table is taken just when it's awaited, has the cell's size that the recovery began with, and has each copy's keys and history, apart from rebuilds that the copy missed.
- An update that's needed is refused just when a copy would refuse it, and otherwise goes to each copy that lacks it. A step or a notice that's refused, repeated or not needed changes nothing.
- It can't finish while a table is awaited, or if the copies' histories disagree. It does finish once the survivors are in, if the copies were backups of the cell and have caught up with each other. Each lost table then has exactly its keys and values, and a rebuilt backup is a backup of the tables as they were handed in or rebuilt.
- A backup applies a notice only if it has just the rebuilt tables' update counts and hashes. It calls one a repeat only if it already knows of all its rebuilds, though it may never have seen that notice.
- Either way, the backup keeps all its keys, values and updates, and calls the lost tables' later updates `:superseded`. The notice is then a repeat, whatever updates, notices and admissions follow.
- proved.stet makes the real calls here too. Its tables change between any two steps, and each update goes at once to the surviving backups and the recovery. No update or awaited table is refused, the lost tables come back exactly, and the surviving backups accept the notice and are then backups of the live tables.

**Joining**
- A backup admits a table, calls it a repeat or refuses it as `:not_one_cell` just when `admit`'s description above says. A repeat or a refusal changes nothing. Once admitted, a table is a repeat whatever updates, notices and admissions follow.
- Admitting changes none of a backup's slots, and nothing that it has of the older tables. Telling a table the size changes none of its keys, values or history, and never makes its cell smaller.
- A backup of a cell gives that cell's size. It admits the next newcomer, and is then a backup of the larger cell.
- A table is the same whether it's told the size before a change or after it, and two cells with the same tables have the same backups. So after both steps, a cell is as if the newcomer had been there for all of its changes.

**Correcting a size**
- A correction is refused just when it would leave the table outside its own cell, and then changes nothing. Otherwise the table has that size. Its keys, values and history never change.
- A table that's told any size, makes a change and is corrected to the size that it had, is the same as one that was never told.

**Work**
- Applying an update takes at most two multiply-and-adds of a value.
- `put` hashes at most twice, and only its value or its key. `remove` hashes neither. The rest of an update's work is only tested.

**Arithmetic**
- Multiplication, alone or in a vector, equals long multiplication in the field, and has the laws that recovery needs.
- No index or arithmetic in the package can panic, short of 2^56 updates to one table. `Table.new` panics if the controller isn't in the cell, and so does passing any call a size or a controller that no cell can have, such as a size of 256.

### Where the proofs stop
- Each call is proved just for the key types and value sizes that this project uses it with. Those are among u32, Int and Text, and several sizes from 1 to 65,536 bytes. The cells in proved.stet have Text keys and values of 16 bytes. That goes for the proof that nothing panics too, which your own build doesn't repeat.
- No proof follows a cell through a change or a loss in the middle of a join, through a restart, or through updates that are delayed. The steps to take across machines are only tested.
- The limit on `put`'s hashing is proved in proved.stet, for those three key types. A key type of your own may do more hashing as it's encoded.
- Recovery is proved right for survivors that hold the same changes, but all that it can compare is counts and hashes. That those are equal only if the changes are is left to the hash, and is only tested.
- They're about values in memory. Sending and saving them, and keeping an update until it's acknowledged, are only tested.

## What's only tested
- **That different changes get different hashes, and the same changes the same.** tests/digests.tests changes each bit of a value and each byte of a key. tests/logged.tests restarts tables at random, and compares every answer with a model that keeps whole logs.
- **That no acknowledged update is lost** on a network that loses, repeats and reorders updates, when they're sent as described above, even if installing a recovery is cut short several times running.
- **That the steps for recovering while the cell runs lose no acknowledged update.** tests/running.tests follows them on such a network, while parts are lost and recoveries are abandoned at any point.
- **That both kinds of recovery give the same bytes** if nothing changes meanwhile, and refuse the same disagreements. tests/recovery.tests and tests/logged.tests run both.
- **That the steps for adding a controller lose no acknowledged update,** on the same network, with parts lost at any step. That's in tests/running.tests too.
- **That no acknowledged update is lost when machines restart** from what they were told to save. tests/power_cuts.tests restarts them at any step of a join, either kind of recovery or an install, on the same network. It checks that no outdated part goes into use, and that a part that's saved at each change is never lost.
- **That a cell that grew has the same bytes as one that was always as large,** even with recoveries between its joins. tests/growing.tests runs the two side by side.
- That a stepwise recovery's bytes are at most a tenth more than the two backups' in a large cell. test/stepwise.stet checks that at each step, with 255 controllers.
- **The bytes of updates, tables, backups, recoveries and notices.** tests/formats.tests pins them and the hash's value, so that builds keep agreeing with each other and with what's been saved.
- Which reason a refused recovery or notice gives, which controller or update any refusal names, an admission's `:disagreement`, and the `:unknown_table`, `:out_of_order` and `:damaged` of a refused update.
- **That an update takes no longer in a large table,** apart from the occasional growth of a List or a Map. test/work.stet times each kind of change, on the table and both backups, with 10 to 100,000 keys.
- That a backup's bytes don't grow with the number of updates.
- **That a program can add the package, and be built and released.** test/adding.sh builds and runs the examples above, and programs with several other kinds of key. It also releases one that makes every call. slow/proving.sh, which is run by hand, releases them all, and runs `stet prove deps`.
- **That a library can add the package, be released for another language, and be added to a program.** test/libraries.sh does that for C, with one that makes every call. slow/proving.sh tries five more languages, and a library that has proofs of its own.
- The optimized build, with its real vector instructions. test/largest.stet loses every pair in a cell of 255, and in one that grew to 255.

## What's checked at run time
Each recovery, of either kind, checks that the tables add up to the surviving backups. With a backup to spare, that catches a damaged one. With none to spare, damaged keys and values can go unnoticed. So can damage that reached both backups, from an update or from the table that made it.
