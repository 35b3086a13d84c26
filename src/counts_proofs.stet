// Proves what a save does with the form that it's sent. A claim can't look inside an Edit, so this
// makes one and calls the real mutation. Nothing runs it.
import calls { Edit, Seen }
import server/backend { Tx, User }
import ../share/quarter { Quarter }
import ../share/scale { Scale }
import ../share/tally { Tally }
import ../share/typed_counts
import ../share/typed_counts { MarkCount }
import ./access
import ./counts
import ./state { State }

// If a save succeeds, the chain's counts are the ones that were typed, mark for mark.
pub fn saves_what_was_typed(
  user: User,
  edit db: State,
  edit tx: Tx,
  quarter: Quarter,
  chain_id: Text,
  seen: List<MarkCount>,
  typed: List<MarkCount>,
) -> ProofOnly<Bool> fails nothing {
  claim result

  _ = counts.save(user, edit db, edit tx, quarter, chain_id, Edit.of(seen, typed)) catch _ {
    return proof_only(true)
  }

  proof_only(db.counts(quarter, chain_id) is some(tally) and is_as_typed(tally, typed))
}

// A save isn't refused if its manager may change the counts, began from the newest ones, and typed
// a count for each mark and at least one guest, so long as it's within the limit or changes
// nothing.
pub fn accepts_a_fair_save(
  user: User,
  edit db: State,
  edit tx: Tx,
  quarter: Quarter,
  chain_id: Text,
  seen: List<MarkCount>,
  typed: List<MarkCount>,
) -> Bool fails nothing {
  proved require user.id == tx.user_id
  proved require access.counts_lock(db, tx.user_id, tx.role, quarter, chain_id) is none
  proved require db.chains.row(chain_id) is some(chain)
    and seen == typed_counts.of(chain.scale, db.counts(quarter, chain_id))
    and has_each_mark(typed, chain.scale)
  proved require any row in typed { (row.guests else 0) > 0 }
  proved require recent_saves(db, quarter, chain_id, tx.now) < 100
    or (db.counts(quarter, chain_id) is some(saved) and is_as_typed(saved, typed))
  claim result

  _ = counts.save(user, edit db, edit tx, quarter, chain_id, Edit.of(seen, typed)) catch _ {
    return false
  }

  true
}

// Nor is a withdrawal, from the newest counts.
pub fn accepts_a_fair_withdrawal(
  user: User,
  edit db: State,
  edit tx: Tx,
  quarter: Quarter,
  chain_id: Text,
  seen: Int,
) -> Bool fails nothing {
  proved require user.id == tx.user_id
  proved require access.counts_lock(db, tx.user_id, tx.role, quarter, chain_id) is none
  proved require seen == db.spec_chain_save_count(quarter, chain_id)
  proved require recent_saves(db, quarter, chain_id, tx.now) < 100
    or db.counts(quarter, chain_id) is none
  claim result

  counts.withdraw(user, edit db, edit tx, quarter, chain_id, Seen.of(seen)) catch _ { return false }
  true
}

// How many of all the chain's saves for the quarter aren't yet 60 minutes old.
spec fn recent_saves(db: State, quarter: Quarter, chain_id: Text, now: Moment) -> Int {
  last = Int.of(db.spec_chain_save_count(quarter, chain_id)) else return 0
  recent_up_to(db, quarter, chain_id, last, now)
}

spec fn recent_up_to(db: State, quarter: Quarter, chain_id: Text, last: Int, now: Moment) -> Int {
  // The server looks only at the newest saves. If none of those is an hour old, they all count.
  claim result >= 0
  claim every run in 0..=last {
    if every number in last - run + 1..=last {
      not db.is_hour_old((quarter, chain_id, number), now)
    } {
      result >= run
    }
  }

  if last <= 0 { return 0 }
  is_old = db.is_hour_old((quarter, chain_id, last), now)
  recent_up_to(db, quarter, chain_id, last - 1, now) + if is_old { 0 } else { 1 }
}

spec fn is_as_typed(tally: Tally, typed: [MarkCount]) -> Bool {
  has_each_mark(typed, tally.scale)
    and every i, row in typed { tally.counts[i] == (row.guests else 0) }
}

spec fn has_each_mark(typed: [MarkCount], scale: Scale) -> Bool {
  typed.size == scale.highest - scale.lowest + 1
    and every i, row in typed { row.mark == scale.lowest + i }
}
