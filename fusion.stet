// Protects several live keyed tables with two shared parity tables, and rebuilds any two that are
// lost.
//
// Each controller of a cell changes its own Table, and each change returns an Update for the
// backups. A key is any type that a Map accepts and `bytes` can write, and a value is n bytes.

pub module

part tables, histories, backups, updates, joining, sizes
part recovery, stepwise, notices, survivors, solver

// A term in a public call's claims is defined in these, or at the end of one of the files above.
part sums, partial_sums

// These have the lemmas, and the terms that only private functions use.
part proofs/sum_laws, proofs/recovery_laws, proofs/solving, proofs/stepwise_laws

// `must only panic explicitly` is in proved.stet and in each of this project's programs, which
// cover this module. Here it would have every user prove the guards again, and that fails in a
// library. It only covers the calls that are made, so add each new one to `make_every_call` in
// proved.stet.

import bytes { Bytes }
import splitmix
import xxh
import ./field

// Each controller needs its own weight in the field, which has 255 that aren't 0.
pub const max_controllers = 255

pub type Controller = Int where 0 <= it < max_controllers
pub type ControllerCount = Int where 1 <= it <= max_controllers

// These can be saved, or sent between machines, with std's `bytes`.
pub Update<K: Bytes<For> + Key + Copy + Owned, n> is Bytes
pub Table<K: Bytes<For> + Key + Copy + Owned, n> is Bytes
pub Backup<K: Bytes<For> + Key + Copy + Owned, n> is Bytes
pub Recovery<K: Bytes<For> + Key + Copy + Owned, n> is Bytes
pub Notice is Bytes
