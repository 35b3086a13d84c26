// Each chain's saved counts, pooled over the quarters of a span that the user may compare.
import server/backend { User }
import ../share/pooling
import ../share/pooling { PooledChain, Report }
import ../share/quarter { Quarter }
import ../share/span { is_ascending, most_quarters, Span }
import ./access
import ./counts
import ./roles { Role }
import ./state { State }

// Whether the quarter has been opened, and the user may compare it.
pub fn is_choice(db: State, user: User, quarter: Quarter) -> Bool {
  // The code and its claims both call this, so only this claim would notice a mistake in it.
  claim result
    == if user.role >= Role.analyst.rank() {
      db.quarters.row(quarter) is not none
    } else {
      db.quarters.row(quarter) is some(:closed(_))
        and db.managers.row(user.id) is some(own)
        and db.chains.row(own)?.is_retired != true
    }

  db.quarters.has(quarter) and access.may_compare(db, user, quarter)
}

// The quarters that aren't left out, from the oldest.
pub fn remaining(db: State, user: User, span: Span) -> List<Quarter> {
  claim result.size <= span.quarters().size and is_ascending(result)
  claim every quarter: Quarter {
    result.has(quarter) == (span.quarters().has(quarter) and is_choice(db, user, quarter))
  }

  span.quarters().filter(it => is_choice(db, user, it))
}

// By name. A chain that has no counts in these quarters is absent.
pub fn of_chains(db: State, user: User, quarters: [Quarter]) -> List<PooledChain> {
  proved require quarters.size <= most_quarters and is_ascending(quarters)
  proved require every quarter in quarters { is_choice(db, user, quarter) }
  claim are_pooled(db, result, quarters)
  claim if quarters.is_empty() { result.is_empty() }

  var found = List<PooledChain>()
  listed = db.chains_by_name()
  for done, (id, chain) in listed {
    invariant every it in found { adds_up(db, it) and covers(db, it, quarters) }
    invariant every it in found { db.chains.row(it.id)?.shown_name() == it.name }
    invariant if quarters.is_empty() { found.is_empty() }
    invariant every i in 0..done { is_pooled(db, found, quarters, listed[i].0) }

    if of_chain(db, user, quarters, id, chain.shown_name()) is some(pooled) { found.push(pooled) }
  }

  found
}

fn of_chain(db: State, user: User, quarters: [Quarter], id: Text, name: Str) -> PooledChain? {
  proved require quarters.size <= most_quarters and is_ascending(quarters)
  proved require every quarter in quarters { is_choice(db, user, quarter) }
  claim (result is none) == every quarter in quarters { db.counts(quarter, id) is none }
  claim if result is some(chain) { chain.id == id and chain.name == name }
  claim if result is some(chain) { adds_up(db, chain) }
  claim if result is some(chain) { covers(db, chain, quarters) }

  reports =
    quarters.map(quarter => Report { quarter, tally: counts.newest(db, user, quarter, id)?.tally })

  prove every report in reports { report.tally == db.counts(report.quarter, id) }
  prove every i in 0..quarters.size { reports[i].quarter == quarters[i] }
  chain = try pooling.pool(id, name, reports)

  // The rest carries what `pool` claims about the reports over to the saved counts.
  spec scale = chain.totals.scale
  spec used = reports.filter(it => it.tally?.scale == scale)
  spec unused = reports.filter(it => it.tally?.scale != scale)
  prove chain.used == used.map(it => it.quarter)
  prove every i in 0..used.size {
    every j in 0..i { used[j].quarter < used[i].quarter }
  }

  prove is_ascending(chain.used)
  prove every quarter in chain.used {
    quarters.has(quarter) and db.counts(quarter, id)?.scale == scale
  }

  prove every i, total in chain.totals.counts {
    total == chain.used.sum(quarter => pooling.count_at(db.counts(quarter, id), i))
  } by {
    sum_same(
      used,
      it => pooling.count_at(it.tally, i),
      it => pooling.count_at(db.counts(it.quarter, id), i),
    )
  }

  // Each quarter is on one list or the other.
  prove every report in used { chain.used.has(report.quarter) }
  prove every report in unused {
    any gap in chain.gaps { gap.quarter == report.quarter }
  }

  prove every i in 0..quarters.size { used.has(reports[i]) or unused.has(reports[i]) }
  prove every gap in chain.gaps {
    quarters.has(gap.quarter)
      and gap.scale == db.counts(gap.quarter, id)?.scale
      and gap.scale != scale
  }

  // The newest counts are used, so any on another scale are older.
  spec newest = reports.last_where(it => it.tally is not none)
  prove newest is some(last) and used.has(last)
  prove newest is some(last)
    and every report in reports { report.tally is none or report.quarter <= last.quarter }
  prove newest is some(last)
    and every gap in chain.gaps { gap.scale is none or gap.quarter < last.quarter }
  chain
}

// ## For claims

// Whether these are all the chains that have counts in the quarters, each under its own name. No
// total has a guest too many or too few, or mixes two scales.
pub spec fn are_pooled(db: State, chains: [PooledChain], quarters: [Quarter]) -> Bool {
  leaves_none_out(db, chains, quarters) and every chain in chains {
    db.chains.row(chain.id)?.shown_name() == chain.name
      and adds_up(db, chain)
      and covers(db, chain, quarters)
  }
}

// Whether each total is exactly the sum of the chain's counts in the quarters that it says it used,
// with none of those twice or on another scale.
spec fn adds_up(db: State, chain: PooledChain) -> Bool {
  opaque
  is_ascending(chain.used)
    and (every quarter in chain.used { db.counts(quarter, chain.id)?.scale == chain.totals.scale })
    and every i, total in chain.totals.counts {
      total == chain.used.sum(quarter => pooling.count_at(db.counts(quarter, chain.id), i))
    }
}

// Whether each of these quarters, and no other, is either used or a gap with its true reason. A
// quarter on another scale has to be older than one that's used.
spec fn covers(db: State, chain: PooledChain, quarters: [Quarter]) -> Bool {
  opaque
  (every used in chain.used { quarters.has(used) })
    and (every quarter in quarters {
      chain.used.has(quarter) or any gap in chain.gaps { gap.quarter == quarter }
    })
    and every gap in chain.gaps {
      quarters.has(gap.quarter)
        and gap.scale == db.counts(gap.quarter, chain.id)?.scale
        and gap.scale != chain.totals.scale
        and (gap.scale is none or any used in chain.used { gap.quarter < used })
    }
}

spec fn leaves_none_out(db: State, pooled: [PooledChain], quarters: [Quarter]) -> Bool {
  every id: Text {
    if db.chains.row(id) is not none { is_pooled(db, pooled, quarters, id) }
  }
}

// A chain with no counts doesn't have to be.
spec fn is_pooled(db: State, pooled: [PooledChain], quarters: [Quarter], id: Text) -> Bool {
  (every quarter in quarters { db.counts(quarter, id) is none })
    or any chain in pooled { chain.id == id }
}
