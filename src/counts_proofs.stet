// Proves what a save does with the form that it's sent. A claim can't look inside an Edit, so this
// makes one and calls the real mutation. Nothing runs it.
import calls { Edit }
import server/backend { Tx, User }
import ../share/quarter { Quarter }
import ../share/scale { Scale }
import ../share/typed_counts
import ../share/typed_counts { MarkCount }
import ./access
import ./counts
import ./state { State }

// If a save succeeds, the chain's counts are the ones that were typed, mark for mark.
pub fn saves_what_was_typed(
  user: User,
  edit db: State,
  edit tx: Tx,
  quarter: Quarter,
  chain_id: Text,
  seen: List<MarkCount>,
  typed: List<MarkCount>,
) -> ProofOnly<Bool> fails nothing {
  claim result

  _ = counts.save(user, edit db, edit tx, quarter, chain_id, Edit.of(seen, typed)) catch _ {
    return proof_only(true)
  }

  proof_only(
    db.counts(quarter, chain_id) is some(tally)
      and has_each_mark(typed, tally.scale)
      and every i, row in typed { tally.counts[i] == (row.guests else 0) },
  )
}

// A save isn't refused if its manager may change the counts, began from the newest ones, and typed
// a count for each mark and at least one guest.
pub fn accepts_a_fair_save(
  user: User,
  edit db: State,
  edit tx: Tx,
  quarter: Quarter,
  chain_id: Text,
  seen: List<MarkCount>,
  typed: List<MarkCount>,
) -> Bool fails nothing {
  proved require user.id == tx.user_id
  proved require access.counts_lock(db, tx.user_id, tx.role, quarter, chain_id) is none
  proved require db.chains.row(chain_id) is some(chain)
    and seen == typed_counts.of(chain.scale, db.counts(quarter, chain_id))
    and has_each_mark(typed, chain.scale)
  proved require any row in typed { (row.guests else 0) > 0 }
  claim result

  _ = counts.save(user, edit db, edit tx, quarter, chain_id, Edit.of(seen, typed)) catch _ {
    return false
  }

  true
}

spec fn has_each_mark(typed: [MarkCount], scale: Scale) -> Bool {
  typed.size == scale.highest - scale.lowest + 1
    and every i, row in typed { row.mark == scale.lowest + i }
}
