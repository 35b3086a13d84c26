// Who may see and do what. Queries and mutations ask these functions, and don't test the user
// themselves.
import calls
import server/backend { Tx, User }
import server/private_rows
import ../share/quarter { Quarter }
import ../share/tally { Tally }
import ./roles
import ./roles { Role }
import ./state { Chain, Save, SaveKey, State }

// `deed` finishes the sentence "Only an analyst can …".
pub fn check_analyst(rank: Int, deed: Str) {
  if not roles.is_analyst(rank) { fail calls.forbidden("Only an analyst can {deed}.") }
}

// ## Reading counts

// Who may read a chain's counts for a quarter, as NOTES.md has it. Only claims use this.
pub spec fn is_reader(db: State, user: User, quarter: Quarter, chain_id: Str) -> Bool {
  if user.role >= Role.analyst.rank() { return true }
  own = db.managers.row(user.id) else return false
  own == chain_id
    or (db.quarters.row(quarter) is some(:closed(_)) and db.chains.row(own)?.is_retired != true)
}

// Who may also read the saves that those counts replaced.
pub spec fn is_follower(db: State, user: User, chain_id: Str) -> Bool {
  user.role >= Role.analyst.rank() or db.managers.row(user.id) == chain_id
}

// No route can look inside a save in any other way, as main.stet claims.
pub fn read_save(db: State, user: User, key: SaveKey) -> Save? {
  spec is_last = key.2 == db.spec_chain_save_count(key.0, key.1)

  // A manager reads their own chain's, and of another's only the last in a closed quarter. One who
  // has no chain reads none.
  claim if result is not none and user.role < Role.analyst.rank() {
    db.managers.row(user.id) is some(own)
      and (own == key.1 or (db.quarters.row(key.0) is some(:closed(_)) and is_last))
  }

  // A retired chain may have been sold to a competitor, so its managers read no other chain's.
  claim if user.role < Role.analyst.rank() and db.managers.row(user.id) is some(own) {
    if db.chains.row(own)?.is_retired == true and own != key.1 { result is none }
  }

  // Whoever may read gets exactly what's saved under the key that they asked for.
  spec may = is_follower(db, user, key.1) or (is_last and is_reader(db, user, key.0, key.1))
  claim result == if may { db.save_at(key) } else { none }

  (quarter, chain_id, number) = key
  if not may_read(db, user, quarter, chain_id) { return none }
  if not may_follow(db, user, chain_id)
      and number != chain_save_count(db, user, quarter, chain_id) {
    return none
  }

  stored = try db.stored_save(key)
  copy try stored.read(private_rows.read_as(chain_id))
}

// How many times a chain's counts have been saved for a quarter.
pub fn chain_save_count(db: State, user: User, quarter: Quarter, chain_id: Str) -> Int {
  // To anyone who may not read them, it's as if there were none.
  claim result
    == if is_reader(db, user, quarter, chain_id) {
      db.spec_chain_save_count(quarter, chain_id)
    } else {
      0
    }

  if may_read(db, user, quarter, chain_id) { db.chain_save_count(quarter, chain_id) } else { 0 }
}

// The same for all the chains together.
pub fn quarter_save_count(db: State, user: User, quarter: Quarter) -> Int {
  claim succeeds == (user.role >= Role.analyst.rank())

  check_analyst(user.role, "see how every chain is getting on")
  db.quarter_save_count(quarter)
}

fn may_read(db: State, user: User, quarter: Quarter, chain_id: Str) -> Bool {
  may_follow(db, user, chain_id) or may_compare(db, user, quarter)
}

// Whether the user may see every chain's counts for a quarter.
pub fn may_compare(db: State, user: User, quarter: Quarter) -> Bool {
  if roles.is_analyst(user.role) { return true }
  db.managers.has(user.id)
    and not manages_retired_chain(db, user)
    and db.quarters.get(quarter) is some(:closed(_))
}

pub fn manages_retired_chain(db: State, user: User) -> Bool {
  own = db.managers.get(user.id) else return false
  not roles.is_analyst(user.role) and db.chains.get(own)?.is_retired == true
}

// Whether the user may see a chain's counts while they can still change, and their history.
fn may_follow(db: State, user: User, chain_id: Str) -> Bool {
  roles.is_analyst(user.role) or db.managers.get(user.id) == chain_id
}

pub fn chain_to_follow(db: State, user: User, chain_id: Str) -> Chain {
  if not may_follow(db, user, chain_id) { fail calls.forbidden("You don't manage that chain.") }
  db.chains.get(chain_id) else fail calls.not_found("There's no such chain.")
}

// ## Mailing counts
// Nobody is signed in when a mail is written, so these go by the id of the person that it's for.

// The chain that someone manages now. An analyst, or someone who has been disabled, has none.
pub fn managed_chain(db: State, manager_id: Str) -> Text? { db.managers.get(manager_id) }

pub fn may_be_mailed_others(db: State, manager_id: Str) -> Bool {
  managed_chain(db, manager_id) is some(own) and db.chains.get(own)?.is_retired != true
}

// A chain's counts in a closed quarter. Returns none if it has none, or the manager may not see
// them.
pub fn final_counts(db: State, manager_id: Str, quarter: Quarter, chain_id: Str) -> Tally? {
  spec may = db.quarters.row(quarter) is some(:closed(_))
    and db.managers.row(manager_id) is some(own)
    and (own == chain_id or db.chains.row(own)?.is_retired != true)
  claim result == if may { db.counts(quarter, chain_id) } else { none }

  is_own = managed_chain(db, manager_id) == chain_id
  if not is_own and not may_be_mailed_others(db, manager_id) { return none }
  if db.quarters.get(quarter) is not some(:closed(_)) { return none }
  stored = try db.stored_save((quarter, chain_id, db.chain_save_count(quarter, chain_id)))
  copy try stored.read(private_rows.read_as(chain_id))?.tally
}

// ## Changing counts

// Returns why someone may not change these counts, or none if they may. The page is told this too,
// so it offers only what the server would allow.
pub fn counts_lock(db: State, user_id: Str, rank: Int, quarter: Quarter, chain_id: Str) -> Text? {
  // The rules would all hold if everyone were locked out, so this claims exactly who isn't.
  claim (result is none)
    == (rank < Role.analyst.rank()
      and db.managers.row(user_id) == chain_id
      and db.quarters.row(quarter) is some(:open)
      and db.chains.row(chain_id)?.is_retired == false)

  if roles.is_analyst(rank) or db.managers.get(user_id) != chain_id {
    return "Only a chain's own manager can change its counts."
  }

  status = db.quarters.get(quarter) else return "{quarter.label()} hasn't been opened."
  if status is :closed(_) {
    return "{quarter.label()} has been closed, so its counts are final."
  }

  if db.chains.get(chain_id)?.is_retired != false { return "This chain has been retired." }
  none
}

// Returns the chain, if the caller may change its counts for this quarter.
pub fn chain_to_count(db: State, tx: Tx, quarter: Quarter, chain_id: Str) -> Chain {
  if counts_lock(db, tx.user_id, tx.role, quarter, chain_id) is some(reason) {
    fail calls.forbidden(reason)
  }

  db.chains.get(chain_id) else panic("a chain that doesn't exist is locked")
}
