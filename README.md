# fusion
This package protects up to 255 live keyed tables with just two backups, and rebuilds any two that are lost. It was made for a robot cell whose controllers have no room to mirror each other's tables.

A backup stores one finite-field sum of all the tables' values, slot by slot. A removal moves a table's last entry into the hole, so a backup has only as many value slots as the largest table. Each change is applied straight to the sums.

**Each backup also holds every table's keys, so the saving is only on values.** With small values, a mirror may take less room. These are the encoded sizes for one cell of eight tables with text keys:

| Bytes in a value | Both backups | A mirror |
|-:|-:|-:|
| 4 | 106 kB | 67 kB |
| 48 | 142 kB | 211 kB |

## Terms
- A **controller** owns one table. Controllers are numbered from 0.
- A **cell** is a group of controllers' tables and their two backups, one `:plain` and one `:weighted`. Its *size* is the number of controllers.
- A **part** is a table or a backup. A cell can lose any two parts.
- An **update** is what a table returns for each change, numbered from 1. You deliver it to both backups.
- An update is **acknowledged** once both backups have applied it. Those are the updates that recovery promises to bring back, so keep each one until then.
- A **join** adds a new controller to a cell, once both backups have *admitted* it.
- A **history** says which updates a table has made, or which of them a backup has. It holds the `nonce` that the table was started with, a `count` of the updates, a hash of them called `digest`, and in `rebuilt_at` the count at each time that the table was rebuilt.

## Using it
Add the package with `stet add DIR robots/fusion`, where DIR is this folder. That passes, in a program or a library, and mentions a few dozen unproved guards. Your build keeps those as checks, and needn't prove them, since this project [proves](#whats-proved) all but one, which takes 2^56 updates to one table.

This program loses two of its three tables, and gets them back. To try it, run `stet new robot tool empty`, add the package in that folder, put this in src/main.stet, and run `stet run src/main.stet`. It prints `[4, 5]`.

```stet
import robots/fusion { Backup, Table }

fn main() {
  // Three controllers, with text keys and values of 2 bytes.
  var tables = List.filled_by(3, at => Table<Text, 2>.new(at, 3, Random.bytes(8).load_le64(0)))
  var backups: List<Backup<Text, 2>> = [Backup.new(:plain, tables), Backup.new(:weighted, tables)]

  // Each change returns an update, which is acknowledged once both backups have applied it.
  for update in [tables[0].put("elbow", [4, 5]), tables[1].put("jaw", [3, 0])] {
    for edit backup in backups { _ = backup.apply(update) }
  }

  tables.remove_range(0, 2)  // Two controllers are lost.
  fusion.recover(edit tables, edit backups)
  Console.print("{tables[0].entries["elbow"].map(byte => Int(byte))}")  // [4, 5]
}
```

demo/main.stet is a longer example.

A key is any type that a Map accepts and `bytes` can write, so a type of your own needs `is Bytes`, even if you never save or send anything. A key's type can't contain itself, as a tree's does. All of a cell's values have the same number of bytes.

| Call | What it does |
|-|-|
| `Table.new(controller, controller_count, nonce)` | Starts an empty table. Use a new nonce each time, so that backups can't mistake it for an earlier table. |
| `put(key, value)`, `remove(key)` | Change a table, and return the update. Removing an absent key returns none. |
| `entries` | A table's contents, as a read-only Map. |
| `Backup.new(parity, tables)` | Makes the `:plain` or the `:weighted` backup of all the tables, which needn't be empty. |
| `apply(update)` | Returns `:applied` or `:repeated`, or fails with `UpdateRefused`, as it does if an earlier update is missing (`:out_of_order`) or the table has made other changes than the backup has (`:diverged`). |
| `slot_count()`, `controller_count()`, `history(controller)` | Say how large a backup is, how large its cell is, and which of a controller's updates it has. |
| `shrink_to_fit()` | Frees the spare room that a backup keeps for growth. |
| `recover(edit tables, edit backups)` | Takes the survivors and adds what's missing, or fails with `RecoveryRefused`. A lost backup counts as one of the two losses. |

A cell can also [recover step by step](#recovering-step-by-step) while it keeps running, [add a controller](#adding-a-controller), and [correct a size](#correcting-a-tables-size) that a table was wrongly told. A call that's refused changes nothing, so you can try again. If the parts are on different machines, follow [Running across machines](#running-across-machines).

## What's proved
- **Any two lost parts come back.** Take a cell's tables and two up-to-date backups, which agree on its size, and lose any two. Either kind of recovery succeeds, and each table has exactly its keys and values. After `recover`, any two can be lost again. The backups from before it still serve too, until a rebuilt table changes.
- **Recovery refuses survivors that disagree** with a backup on an update count or a hash, and a table that a backup knows to have been replaced.
- **Backups keep up.** `put` and `remove` change just their own key, and a backup that's up to date takes the update. It applies no update twice, out of order, or after a hash other than its own.
- **Repeats are harmless.** An update, a recovery's notice or a newcomer's admission that a backup has taken stays a repeat, whatever others follow. An update stays one after `recover` too. A call that's a repeat or is refused changes nothing.
- **A lost table's late updates are refused for good,** once the backup knows that the table was rebuilt.
- **Backups stay small.** Each has exactly as many value slots as the largest table. A stepwise recovery has at most twice as many as the largest table that it knows of.
- **Updates are cheap.** A backup applies one with at most two multiply-and-adds of a value, and a table hashes no key or value but the ones that are put.
- **Joins and corrections leave no trace.** A cell that has grown is as if the newcomer had always been there, and a table that's corrected to its right size is as if it had never been told a wrong one.
- **No index or arithmetic in any public call can panic,** short of 2^56 updates to one table. `Table.new` panics if the controller isn't in the cell, and so does passing any call a size or a controller that no cell can have, such as a size of 256.

`stet doc fusion.stet --list-claims` prints the exact claims, and the same for proved.stet prints those about several calls. The proofs have these limits:
- Each call is proved just for the key types and value sizes that this project uses it with. All are proved for Int keys with 1, 3 and 16 bytes, and Text keys with 16. Many are for u32 keys too, and sizes up to 65,536. Runs of several calls are proved only for Text keys with 16 bytes. Your own build doesn't repeat the proofs.
- The limit on `put`'s hashing is proved for those three key types, at one or two sizes each. A key type of your own may do more hashing as it's encoded.
- Recovery can only compare counts and hashes. That different changes get different hashes is [very likely](#if-an-outdated-table-is-used), and isn't proved.
- The proofs are about undamaged values in memory. None follows a cell through a restart, through delayed updates, or through a change or a loss in the middle of a join.

## What's only tested
- **That the steps for running across machines lose no acknowledged update.** A model follows them on a network that loses, repeats and reorders messages. At any step, parts are lost, recoveries are abandoned, installs are cut short and machines restart. It also checks that no outdated part goes into use, and that a restart never loses a part that's saved at each change.
- **That different changes get different hashes, and the same changes the same.** Tests change each bit of a value and each byte of a key, and compare restarted tables with a model that keeps whole logs.
- **That builds agree on the bytes** of updates, tables, backups, recoveries and notices, and on the hash.
- **That both kinds of recovery give the same bytes** if nothing changes meanwhile, and refuse the same disagreements. A cell that grew has the same bytes as one that was always as large, even with recoveries between its joins.
- **That an update takes no longer in a large table,** apart from the occasional growth of a List or a Map, and that a backup's bytes don't grow with the number of updates. In a large cell, a stepwise recovery's bytes are at most a tenth more than the two backups'.
- **Most of the details of a refusal,** such as which reason it gives, which controller or update it names, and its words.
- **That a program or a library can add the package, and be built and released.** That covers this page's examples, several kinds of key, and a library that's released for C or added to a program. slow/proving.sh tries five more languages.
- **The optimized build,** with its real vector instructions, which loses every pair of parts in a cell of 255.

## What's checked at run time
Each recovery, of either kind, checks that the tables add up to the surviving backups. With a backup to spare, that catches a damaged one. With none to spare, damaged keys and values can go unnoticed. So can damage that reached both backups, from an update or from the table that made it.

## Speed
Measured by bench/main.stet, on one core of a Xeon with AVX-512, where runs vary by up to half. An update's time covers the table and both backups, without encoding. The table hashes just the new value and any new key, and the backups hash nothing.

| Tables | Slots | Bytes in a value | An update | Recovering two tables |
|-:|-:|-:|-:|-:|
| 4 | 1,000 | 16 | 42 ns | 0.1 ms |
| 4 | 1,000 | 1,024 | 200 ns | 2 ms |
| 255 | 1,000 | 16 | 230 ns | 1.5 ms |
| 4 | 490,000 | 16 | 260 ns | 90 ms |

## Running across machines
The package does no input or output. To save an `Update`, a `Table`, a `Backup`, a `Recovery` or a `Notice`, or send it to another machine, use `bytes.encode` and `bytes.try_decode`. **Add your own checksum to all such bytes,** since damaged ones may still decode.

This section is what every cell has to do. The procedures for [recovering](#recovering) and for [changing a cell's size](#changing-a-cells-size) build on it.

### Sending updates
Send each update along a **chain**: from its controller to the *first* backup, and from there to the *second*, which acknowledges it. The first passes on just what it applies or calls a repeat. Both senders keep the update until it's acknowledged, even through a restart, and send it again as needed. That way, if controllers are lost, the second backup can always catch up with the first.

If a backup is lost, the other is the first from then on, and goes on applying updates. Nothing is acknowledged until there are two again, so the senders keep every update for the new one. A rebuilt backup joins the *end* of the chain, whichever its parity, and takes updates only from the machine before it.

### Putting a part into use
**The rule: a part goes into use only if its history equals that of each backup that's in use, and of any part that it would replace.** That goes for a table that's read from a save or has just been admitted to the cell, and for every table and backup that either kind of recovery hands you. A backup's answer to a recovery's notice or to an admission is no substitute, since those are repeats however old the part is. If a backup's machine is restarting, wait for it.

- **For a table,** wait until the backups have any updates that were saved with it, or one is refused for good. Then compare its `history` with each backup's `history(controller)`. With both backups lost, you can only trust a table that was saved at each change.
- **For a backup,** compare `history(controller)` for every controller, once it has applied the updates that the first backup's machine has kept. That machine sends those together with its histories, so the cell can keep running. If no backup is in use, each controller sends its own instead, and the new backup's machine keeps the updates.
- **A backup that replaces another** may have more entries at the end of a `rebuilt_at`, since that's what it's installed for. Let no update in between comparing the two and replacing the old one.

Save a part that passes before you use it. One that differs is *outdated*. Drop it, along with any updates that were saved with it. If that leaves its place empty, it counts as one of the two losses, and you begin a new recovery. If the backups have different updates from an outdated table, and neither can catch up, leave out one of them too.

### Saving and restarting
Each save has to be all or nothing, and has to survive a power cut before the machine goes on.

| Machine | What it saves | What it does when it starts |
|-|-|-|
| A controller | Its table, the updates that it's keeping, and whether a recovery has asked it to keep acknowledged ones. It saves them together, before it sends an update or an admission, or answers any step. | If it's a newcomer whose table is still unused, it has the backups admit that again. It sends its kept updates again, and follows [the rule](#putting-a-part-into-use) before it makes a change or counts as a survivor. With no saved table, its table is lost. |
| The first backup's | Its backup, its place in the chain, **the updates that it's keeping,** and whether a recovery has asked it to keep acknowledged ones. It saves them together, before it passes an update on or answers any step. | Its backup stays in use. It sends its kept updates to the second again, even if their tables are lost. |
| The second backup's | Its backup and its place in the chain, before it acknowledges an update or answers any step. | Its backup stays in use. |
| The one that runs a recovery or a join | It needn't save anything. It may save its latest `Recovery`, and erases that before it abandons it or begins another. | It finishes any join that a backup has admitted. Then it carries on with its saved recovery, whose parts have to pass the rule. If it has none, or a step is refused, it begins again for whatever is still lost. |

If a table that passes the rule is from before a join, tell it the cell's size again.

With those saves, any number of machines may restart at once, and no part is lost. A backup that's saved any less often is lost when its machine restarts, since recovery might give you a lost table's older contents from it.

A controller may save its changes less often, but then each of its restarts may cost you its table. It may also have sent updates that it no longer knows of, which the rule can't see while they're on their way. So **if a controller starts with no table, or one that may not be its latest,** it first makes sure that no backup can still receive what it sent, as by having its old connections closed. It also has any recovery abandoned that counts it as a survivor. If it can't make sure, its table is lost, and it only takes one from a recovery that began after it started.

### If an outdated table is used
If a table goes back and makes the very same changes again, they're repeats, and it carries on. If it makes different ones:
- A backup refuses as `:diverged` an update that has its latest number but isn't that update, and one that's numbered next but follows other changes. Sending it again won't help, so treat the table as lost.
- Recovery refuses survivors that have different updates from it, with a `:disagreement` that names the controller, even if their counts are equal.
- **A different update with a still older number may be called `:repeated`,** since backups keep no log. It isn't applied, and a rebuilt table won't have it. So `:repeated` only acknowledges an update if its table passed the rule.

These checks compare a 64-bit hash of all of a table's changes, made with XXH64. They miss by chance about once in 2^64 (1.8 × 10^19), for each update since the changes began to differ. The hash guards against accidents, and not against someone who chooses changes to defeat it. It sees a key as `bytes` writes it, so different keys need different bytes.

## Recovering
There are two kinds of recovery, which give the same parts if nothing changes meanwhile.
- **Recover at once** if you can pause the cell, and one machine has room for all of its parts. That's one call of `recover`, after which you replace the surviving backups.
- **Recover step by step** if the cell has to keep running, or no machine has that much room. A `Recovery` visits one controller at a time, and is about as large as the two backups. It replaces nothing that survived, and instead gives the surviving backups a *notice* of what it rebuilt.

With either kind:
- Run one recovery at a time, and don't begin another while a part that the last one rebuilt can still arrive.
- Once you've called a part lost, keep it out of use, even if its machine starts again.
- Before you begin, finish any [join](#adding-a-controller) that has begun, and [correct any wrong size](#correcting-a-tables-size).

### Recovering at once
1. **Pause changes,** and deliver what the surviving controllers and the first backup's machine have kept. Then give the backups no more updates until the new ones are installed.
2. **Call `recover`.** A refusal of `:disagreement` names a controller whose updates haven't all arrived or differ among the survivors, or whose table has already been replaced. If only one table is lost, you can instead call a backup that lags lost, and it's rebuilt too.
3. **Install the first backup, and the second only once the first is saved.** The new ones refuse late updates from the lost tables. In the other order, the first could apply one that the second has shut out, and they'd never agree again. Each has to pass [the rule](#putting-a-part-into-use) as it replaces the old one, in case an update got through.
4. **Put the rebuilt parts into use,** also by the rule. If just one backup survived, that one is the first.

If installing is cut short, or the rule keeps a part out, drop what's left to install, and begin again with what the machines now have. A backup that wasn't reached is still good, so the pause needn't outlast a restart. If the first backup has been lost since, make sure that nothing you dropped can still arrive.

### Recovering step by step
This program rebuilds two of four tables, while the other two keep changing.

```stet
import bytes
import robots/fusion { Backup, Recovery, Table }

fn main() {
  var tables = List.filled_by(4, at => Table<Text, 2>.new(at, 4, Random.bytes(8).load_le64(0)))
  _ = tables[0].put("elbow", [4, 5])
  var chain: List<Backup<Text, 2>> = [Backup.new(:plain, tables), Backup.new(:weighted, tables)]

  // Controllers 0 and 1 are lost, with no updates on their way. The others keep theirs from now on,
  // and we begin with copies of the backups.
  tables.remove_range(0, 2)
  var message = bytes.encode(Recovery.begin(4, [0, 1], chain))

  for edit survivor in tables {
    // The cell keeps running.
    kept = [survivor.put("belt", [7, 0])]
    for edit backup in chain { _ = backup.apply(kept[0]) }

    // The recovery arrives at this controller, catches up with its table, and moves on.
    var recovery = bytes.try_decode<Recovery<Text, 2>>(message) else panic("damaged")
    for update in kept { _ = recovery.apply(update) }
    recovery.hand_in(survivor)
    message = bytes.encode(recovery)
  }

  // The backups accept the notice in the chain's order. A table then goes into use if it has the
  // same history as they do.
  rebuilt = (bytes.try_decode<Recovery<Text, 2>>(message) else panic("damaged")).finish()
  for edit backup in chain { _ = backup.accept(rebuilt.notice) }
  current = rebuilt.tables.filter(each => {
    chain.all(backup => backup.history(each.controller) == each.history)
  })

  tables = current + tables
  Console.print("{tables[0].entries["elbow"].map(byte => Int(byte))}")  // [4, 5]
}
```

| Call | What it does |
|-|-|
| `Recovery.begin(controller_count, lost, copies)` | Begins with the lost controllers and copies of the surviving backups, or fails with `:too_many_lost` or `:not_one_cell`. |
| `awaited()`, `slot_count()` | List the controllers whose tables it still needs, and say how large it is. |
| `apply(update)` | Lets the copies catch up. It returns `:applied`, `:repeated` or `:not_needed`, or fails with `UpdateRefused`. **None of these acknowledges the update.** |
| `hand_in(table)` | Takes account of a survivor. It fails with `:not_one_cell` if that isn't awaited, `:disagreement` if a copy has other updates from it, or `:damaged` if a copy has other keys. |
| `finish()` | Returns the rebuilt `tables` and `backups`, and a `notice`. It fails with `TableAwaited`, or with a `RecoveryRefused` of `:disagreement` or `:damaged`. |
| A backup's `accept(notice)` | Accepts with `:applied` or `:repeated`, or fails with `:disagreement`, or with `:not_one_cell` if the cell is of another size. One that it has accepted is still a repeat after a join. |

Across machines, take these steps.

1. **Start keeping updates,** even once they're acknowledged, before you copy either backup. That includes those that are unacknowledged now. Each surviving controller keeps its own until its table is in. The first backup's machine keeps the lost tables' until step 6.
2. **Begin with new copies** of the surviving backups, made at any moments after that. Then `apply` the lost tables' updates that the first backup has kept, in order.
3. **Visit each controller that's awaited.** `apply` the updates that it has kept, in order, and `hand_in` its table before the next change.
4. **Finish.** If that rebuilds one backup, wait until the surviving one has caught up with it, so that its `history(controller)` has at least the same `count` for each controller. Otherwise the new one could have an update that nobody is left to send to the other.
5. **Give the notice to the first backup,** and to the second only once the first has accepted. In the other order, the first could apply a late update that the second has shut out, and they'd never agree again.
6. **Put the rebuilt parts into use by [the rule](#putting-a-part-into-use),** once every surviving backup has accepted. The senders send what they've kept again, as usual.

If something goes wrong:
- **The first backup refuses the notice.** Most likely, a lost table's late update got there before it. Don't give it to the second. Begin again, and the new table will have that update.
- **The second backup refuses it.** It lacks an update from the lost table that's named. Deliver what the first has kept, which it still takes, and give the notice again.
- **The notice is cut short, or its answer is lost.** Repeat step 5 with the same notice. A backup that has it says `:repeated`.
- **The recovery or its results are lost, or another part is, or you abandon it.** Drop its notice, and any rebuilt part that isn't yet in use, and begin again at step 1. That's safe even if a backup has accepted the notice. A part that's already in use is now a survivor.
- **The first backup is lost after a notice was sent.** Before you begin again, make sure that no abandoned notice can still arrive, as by closing its connections. It could shut out the table that you rebuild next.

## Changing a cell's size
### Adding a controller
A new controller, or *newcomer*, takes the next number, and *joins* while the older controllers keep changing their tables. A cell can grow to 255 controllers, and none leaves.

```stet
import robots/fusion { Backup, Table }

fn main() {
  var tables = List.filled_by(2, at => Table<Text, 2>.new(at, 2, Random.bytes(8).load_le64(0)))
  var chain: List<Backup<Text, 2>> = [Backup.new(:plain, tables), Backup.new(:weighted, tables)]

  // Controller 2 joins, which makes a cell of three.
  newcomer = Table<Text, 2>.new(2, 3, Random.bytes(8).load_le64(0))
  for edit backup in chain { _ = backup.admit(newcomer) }
  for edit older in tables { older.grow_cell_to(3) }
  if chain.all(backup => backup.history(2) == newcomer.history) { tables.push(newcomer) }

  update = tables[2].put("elbow", [4, 5])
  for edit backup in chain { _ = backup.apply(update) }

  tables.truncate(1)  // The newcomer and one other are lost.
  fusion.recover(edit tables, edit chain)
  Console.print("{tables[2].entries["elbow"].map(byte => Int(byte))}")  // [4, 5]
}
```

| Call | What it does |
|-|-|
| A backup's `admit(table)` | Admits the newcomer's empty table with `:applied`, or `:repeated` if it has that number with the same nonce. With another nonce, it fails with `:disagreement`. But first it fails with `:not_one_cell` if the table has made a change or been rebuilt, isn't the last of its own cell, or would skip a number. A refusal is a `RecoveryRefused`, and changes nothing. |
| A table's `grow_cell_to(controller_count)` | Tells it the cell's new size, and makes no update. A size that's no larger than its own changes nothing. |

Across machines, run one join at a time, and don't start one during a recovery.

1. **Start the newcomer's table,** for a cell that's one larger.
2. **Have the first backup `admit` it, and then the second.** If an answer is lost, send it again. Once both have admitted it, and it has passed [the rule](#putting-a-part-into-use), the newcomer may make changes.
3. **Then tell each older table the new size.** Not sooner, since the join may yet be given up. If an answer is lost, tell it again.

If something goes wrong:
- **A part is lost during the join.** Finish steps 2 and 3 with the parts that survive, and then recover at the new size. Until then, both kinds of recovery refuse parts of different sizes as `:not_one_cell`.
- **The newcomer is lost during step 2.** Make its empty table again, with the nonce from a backup's `history(controller)`, and finish the join with that. Then recover it as a lost table. If no surviving backup has admitted it, make sure that its admission can't still arrive, and carry on at the old size.
- **A backup refuses with `:disagreement`.** An earlier newcomer has that number. Finish its join, as above, and then take the next. If the two backups have admitted different newcomers, count the second backup as lost.
- **A join overtakes a stepwise recovery.** Abandon the recovery, finish the join, and begin again at the new size.

### Correcting a table's size
A table that's been told a wrong size works as usual, until a recovery refuses it as `:not_one_cell`. Telling it a smaller one changes nothing, so that a late message can't undo a join.

| Call | What it does |
|-|-|
| A table's `correct_cell_size(controller_count)` | Gives it just that size, whether larger or smaller, and makes no update. It fails with `CellTooSmall`, and changes nothing, if a cell of that size wouldn't have the table's own controller. |

Check the sizes before a recovery, or as soon as you suspect one:
1. **Finish any join that has begun,** and start no other until you're done. During one, the backups may give different sizes.
2. **Ask either backup for its `controller_count()`.** That's the right size. If both backups are lost, count the controllers instead.
3. **Correct each table whose `controller_count` differs,** and save it. It can keep changing meanwhile. Then try any step that was refused again.

## Working on the package
A change has to pass `stet prove --thorough` and `stet test --thorough --scripts`. Run slow/proving.sh by hand too.

| Where | What's there |
|-|-|
| fusion.stet and the files that it lists | The package's calls, each with its claims. field.stet has the arithmetic. |
| sums.stet, partial_sums.stet and the end of each file | The terms that the public calls' claims are written in. |
| proofs/ | The lemmas that prove those claims. |
| proved.stet | The calls that are proved not to panic. **Add each new public call there.** |
| proved/ | The promises that take several calls to state, and the limit on hashing. |
| tests/ | The tests. tests/model/ is the model of this page's steps, which tests/machines_*.tests run. |
| test/, slow/ and bench/ | Scripts that run the optimized build, or add the package as a user would. |
