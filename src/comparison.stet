// The chains' counts side by side. The page does the translating, with share/translation.stet, so
// that picking a mark needs no call.
import calls
import server/backend { User }
import ../share/quarter { Quarter }
import ../share/tally { Tally }
import ./access
import ./counts
import ./chains
import ./roles { Role }
import ./state { State }

pub data RatedChain { key id: Text, name: Text, tally: Tally }

// `awaited` names the chains that may still enter counts.
pub data Period {
  key quarter: Quarter,
  is_open: Bool,
  chains: List<RatedChain>,
  awaited: List<Text>,
}

// `choices` is every quarter that the user may compare. `periods` has the chosen one and then a few
// earlier ones, and is empty if there are no choices. There are none while the user's chain is
// retired.
pub data Comparison { choices: List<Quarter>, periods: List<Period>, is_own_chain_retired: Bool }

const period_count = 6

// With no quarter, this chooses the newest that has two chains to compare.
export query around(user: User, db: State, quarter: Quarter?) -> Comparison {
  claim if succeeds {
    every shown in result.periods { has_saved_counts(db, shown) and leaves_none_out(db, shown) }
  }

  // A retired chain's manager is told so, and gets the same reply whatever any chain has saved.
  spec is_retired = user.role < Role.analyst.rank()
    and db.managers.row(user.id) is some(own)
    and db.chains.row(own)?.is_retired == true
  claim if is_retired {
    succeeds and result.choices.is_empty() and result.periods.is_empty()
  }

  claim if succeeds { result.is_own_chain_retired == is_retired }

  claim if succeeds and not is_retired and quarter is some(asked) {
    result.periods.first()?.quarter == asked
  }

  // A refusal would put the error page in Translate's place, and that doesn't follow changes.
  if access.manages_retired_chain(db, user) {
    return Comparison { choices: [], periods: [], is_own_chain_retired: true }
  }

  choices = db.quarters.all().reversed().keys().filter(it => access.may_compare(db, user, it))
  start = if quarter is some(wanted) {
    choices.find(wanted)
      else fail calls.not_found("{wanted.label()} isn't ready for you to compare.")
  } else {
    choices.find_where(it => period(db, user, it).chains.size >= 2) else 0
  }

  periods = choices[start..min(start + period_count, choices.size)].map(it => period(db, user, it))
  Comparison { choices, periods, is_own_chain_retired: false }
}

fn period(db: State, user: User, quarter: Quarter) -> Period {
  claim result.quarter == quarter and has_saved_counts(db, result)
  claim if access.may_compare(db, user, quarter) { leaves_none_out(db, result) }

  var found = Period { quarter, is_open: db.is_open(quarter), chains: [], awaited: [] }
  listed = chains.by_name(db)
  for done, chain in listed {
    invariant found.quarter == quarter and has_saved_counts(db, found)
    invariant if access.may_compare(db, user, quarter) {
      every i in 0..done { is_shown(db, found, listed[i].id) }
    }

    if counts.newest(db, user, quarter, chain.id)?.tally is some(tally) {
      found.chains.push(RatedChain { id: chain.id, name: chain.details.name, tally })
    } else if found.is_open and not chain.details.is_retired {
      found.awaited.push(chain.details.name)
    }
  }

  found
}

// Whether each chain that's shown has its own name, and its own newest counts for that quarter.
spec fn has_saved_counts(db: State, shown: Period) -> Bool {
  every chain in shown.chains {
    db.chains.row(chain.id)?.name == chain.name
      and db.counts(shown.quarter, chain.id) == chain.tally
  }
}

spec fn leaves_none_out(db: State, shown: Period) -> Bool {
  every id: Text {
    if db.chains.row(id) is not none { is_shown(db, shown, id) }
  }
}

// A chain with no counts doesn't have to be.
spec fn is_shown(db: State, shown: Period, id: Text) -> Bool {
  db.counts(shown.quarter, id) is none or any chain in shown.chains { chain.id == id }
}
