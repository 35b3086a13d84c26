// A manager's own chain, with its counts for every quarter.
import server/backend { User }
import ../share/quarter { Quarter }
import ../share/scale { Scale }
import ../share/tally { Tally }
import ./access
import ./counts
import ./state { State }

pub data MyQuarter { key quarter: Quarter, is_open: Bool, may_change: Bool, tally: Tally? }

// `quarters` begins with the newest.
pub data MyChain { id: Text, name: Text, scale: Scale, is_retired: Bool, quarters: List<MyQuarter> }

// Returns none for someone who has no chain.
export query overview(user: User, db: State) -> MyChain? {
  claim if succeeds and result is some(mine) {
    db.managers.row(user.id) == mine.id
      and every shown in mine.quarters { shown.tally == db.counts(shown.quarter, mine.id) }
  }

  id = try db.managers.get(user.id)
  chain = access.chain_to_follow(db, user, id)
  quarters = db.quarters.all().reversed().keys().filter_map(quarter => {
    may_change = access.counts_lock(db, user.id, user.role, quarter, id) is none
    tally = counts.newest(db, user, quarter, id)?.tally
    if tally is none and not may_change { return none }
    MyQuarter { quarter, is_open: db.is_open(quarter), may_change, tally }
  })

  MyChain {
    id,
    name: chain.shown_name(),
    scale: chain.scale,
    is_retired: chain.is_retired,
    quarters,
  }
}
