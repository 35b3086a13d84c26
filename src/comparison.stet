// The chains' counts side by side. The page does the translating, with share/translation.stet, so
// that picking a mark needs no call.
import calls
import server/backend { User }
import ../share/quarter { Quarter }
import ../share/tally { Tally }
import ./access
import ./counts
import ./chains
import ./state { State }

pub data RatedChain { key id: Text, name: Text, tally: Tally }

// `awaited` names the chains that may still enter counts.
pub data Period {
  key quarter: Quarter,
  is_open: Bool,
  chains: List<RatedChain>,
  awaited: List<Text>,
}

// `choices` is every quarter that the user may compare. `periods` has the chosen one and then a few
// earlier ones, and is empty if there are no choices.
pub data Comparison { choices: List<Quarter>, periods: List<Period> }

const period_count = 6

// With no quarter, this chooses the newest that has two chains to compare.
export query around(user: User, db: State, quarter: Quarter?) -> Comparison {
  choices = db.quarters.all().reversed().keys().filter(it => access.may_compare(db, user, it))
  start = if quarter is some(wanted) {
    choices.find(wanted)
      else fail calls.not_found("{wanted.label()} isn't ready for you to compare.")
  } else {
    choices.find_where(it => period(db, user, it).chains.size >= 2) else 0
  }

  periods = choices[start..min(start + period_count, choices.size)].map(it => period(db, user, it))
  Comparison { choices, periods }
}

fn period(db: State, user: User, quarter: Quarter) -> Period {
  var found = Period { quarter, is_open: db.is_open(quarter), chains: [], awaited: [] }
  for chain in chains.by_name(db) {
    if counts.newest(db, user, quarter, chain.id)?.tally is some(tally) {
      found.chains.push(RatedChain { id: chain.id, name: chain.details.name, tally })
    } else if found.is_open and not chain.details.is_retired {
      found.awaited.push(chain.details.name)
    }
  }

  found
}
