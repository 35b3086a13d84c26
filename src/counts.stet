// One chain's counts for one quarter, which its manager enters.
import calls
import calls { Edit, Seen }
import server/backend { Tx, User }
import ../share/quarter { Quarter }
import ../share/scale { Scale }
import ../share/tally { Tally }
import ../share/typed_counts
import ../share/typed_counts { MarkCount }
import ./access
import ./account
import ./save_limit
import ./state { Save, SaveKey, State }

// A save as the page is sent it. Its `tally` is none if the counts were withdrawn. `by` is a name,
// which two accounts may share.
pub data ListedSave { key number: Int, tally: Tally?, by: Text, account_id: Text, at: Moment }

pub data Sheet {
  chain_name: Text,
  scale: Scale,  // for counts that are entered now
  is_open: Bool,
  lock: Text?,  // why this user can't change the counts, if they can't
  counts: Tally?,
  chain_save_count: Int,
  history: List<ListedSave>,  // one page of the saves, from its newest
  before_history: Tally?,     // the counts that the page's oldest save replaced
}

const saves_per_page = 50

// The history begins at the save numbered `up_to`, or else at the newest.
export query sheet(
  user: User,
  db: State,
  quarter: Quarter,
  chain_id: Text,
  up_to: Int? = none,
) -> Sheet {
  claim if succeeds { result.counts == db.counts(quarter, chain_id) }
  claim if succeeds and up_to is none and db.is_valid() {
    result.history.first()?.tally == db.counts(quarter, chain_id)
  }

  // However many saves there have been, the reply stays small.
  claim if succeeds { result.history.size <= 50 }

  chain = access.chain_to_follow(db, user, chain_id)
  if not db.quarters.has(quarter) {
    fail calls.not_found("{quarter.label()} hasn't been opened.")
  }

  chain_save_count = access.chain_save_count(db, user, quarter, chain_id)
  start = (up_to else chain_save_count).clamp(0, chain_save_count)
  Sheet {
    chain_name: chain.shown_name(),
    scale: chain.scale,
    is_open: db.is_open(quarter),
    lock: access.counts_lock(db, user.id, user.role, quarter, chain_id),
    counts: newest(db, user, quarter, chain_id)?.tally,
    chain_save_count,
    history: history(db, user, quarter, chain_id, start),
    before_history: listed_save(db, user, (quarter, chain_id, start - saves_per_page))?.tally,
  }
}

// A page of saves, from the one numbered `start` back.
fn history(db: State, user: User, quarter: Quarter, chain_id: Str, start: Int) -> List<ListedSave> {
  require start >= 0

  spec is_from_newest = start == db.spec_chain_save_count(quarter, chain_id)
  claim result.size <= saves_per_page
  claim if db.is_valid() and is_from_newest and access.is_reader(db, user, quarter, chain_id) {
    result.first()?.tally == db.counts(quarter, chain_id)
  }

  keys = List.filled_by(min(start, saves_per_page), i => (quarter, Text(chain_id), start - i))

  // The newest save can be read, so the filter doesn't drop it.
  prove if db.is_valid() and is_from_newest and start > 0 { db.save_at(keys[0]) is not none }
  prove if start > 0 { keys[0] == (quarter, Text(chain_id), start) }
  prove if is_from_newest and start > 0 {
    db.save_at(keys[0])?.tally == db.counts(quarter, chain_id)
  }

  keys.filter_map(key => listed_save(db, user, key))
}

fn listed_save(db: State, user: User, key: SaveKey) -> ListedSave? {
  claim (result is none) == (access.read_save(db, user, key) is none)
  claim result?.tally == access.read_save(db, user, key)?.tally

  found = try access.read_save(db, user, key)
  ListedSave {
    number: key.2,
    tally: found.tally,
    by: account.name_of(db, found.by),
    account_id: found.by,
    at: found.at,
  }
}

// Returns none if nothing has been saved, or if the user may not see it.
pub fn newest(db: State, user: User, quarter: Quarter, chain_id: Str) -> ListedSave? {
  claim result?.tally
    == if access.is_reader(db, user, quarter, chain_id) {
      db.counts(quarter, chain_id)
    } else {
      none
    }

  listed_save(db, user, (quarter, chain_id, access.chain_save_count(db, user, quarter, chain_id)))
}

export mutation save(
  user: User,
  edit db: State,
  edit tx: Tx,
  quarter: Quarter,
  chain_id: Text,
  counts: Edit<List<MarkCount>>,
) -> List<MarkCount> {
  claim if succeeds {
    db.counts(quarter, chain_id) is some(tally) and result == typed_counts.of(tally.scale, tally)
  }

  claim db.keeps_other_counts(old db, quarter, chain_id)

  scale = access.chain_to_count(db, tx, quarter, chain_id).scale
  saved = newest(db, user, quarter, chain_id)?.tally
  typed = counts.over(typed_counts.of(scale, saved))
  if typed.map(row => row.mark) != scale.marks() {
    fail calls.invalid("Enter one count for each mark from {scale.label()}.")
  }

  tally = typed_counts.to_tally(scale, typed) else fail calls.invalid("Enter at least one guest.")
  if saved != tally { record(edit db, user, tx, quarter, chain_id, tally) }
  typed_counts.of(scale, tally)
}

// Takes the counts out of the quarter, as when they were entered under the wrong one.
export mutation withdraw(
  user: User,
  edit db: State,
  edit tx: Tx,
  quarter: Quarter,
  chain_id: Text,
  seen_save_count: Seen<Int>,
) {
  claim if succeeds and user.id == tx.user_id { db.counts(quarter, chain_id) is none }
  claim db.keeps_other_counts(old db, quarter, chain_id)

  _ = access.chain_to_count(db, tx, quarter, chain_id)
  seen_save_count.check_unchanged(access.chain_save_count(db, user, quarter, chain_id))
  if newest(db, user, quarter, chain_id)?.tally is not none {
    record(edit db, user, tx, quarter, chain_id, none)
  }
}

fn record(edit db: State, user: User, tx: Tx, quarter: Quarter, chain_id: Str, tally: Tally?) {
  save_limit.check(db, user, quarter, chain_id, tx.now)
  db.add_save(quarter, chain_id, Save { tally, by: tx.user_id, at: tx.now })
}
