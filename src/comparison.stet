// The chains' counts side by side. The page does the translating, with share/translation.stet, so
// that picking a mark needs no call.
import calls
import server/backend { User }
import ../share/pooling { PooledChain }
import ../share/quarter { Quarter }
import ../share/span { Span }
import ../share/tally { Tally }
import ./access
import ./counts
import ./pooled_counts
import ./pooled_counts { is_choice }
import ./roles { Role }
import ./state { State }

pub data RatedChain { key id: Text, name: Text, tally: Tally }

// `awaited` names the chains that may still enter counts.
pub data Period {
  key quarter: Quarter,
  is_open: Bool,
  chains: List<RatedChain>,
  awaited: List<Text>,
}

// A quarter of the span that the user may not compare. If it isn't open, it was never opened.
pub data LeftOut { key quarter: Quarter, is_open: Bool }

pub data Comparison {
  choices: List<Quarter>,  // all that the user may compare, so none while their chain is retired
  span: Span? = none,  // none if there are no choices
  chains: List<PooledChain> = [],  // by name
  left_out: List<LeftOut> = [],

  // The span's remaining quarters, from the newest. One quarter is followed by a few earlier ones.
  periods: List<Period> = [],
  is_own_chain_retired: Bool = false,
}

const period_count = 6

// The span runs from `quarter` to `last`, or else is that one quarter. With no quarter, this
// chooses the newest that has two chains to compare. A span that has a fault gets no counts.
export query around(user: User, db: State, quarter: Quarter?, last: Quarter? = none) -> Comparison {
  claim if succeeds {
    every shown in result.periods { has_saved_counts(db, shown) and leaves_none_out(db, shown) }
  }

  // A retired chain's manager is told so, and gets the same reply whatever any chain has saved.
  spec is_retired = user.role < Role.analyst.rank()
    and db.managers.row(user.id) is some(own)
    and db.chains.row(own)?.is_retired == true
  claim if is_retired {
    succeeds and result.choices.is_empty() and result.periods.is_empty()
  }

  claim if succeeds and is_retired {
    result.span is none and result.chains.is_empty() and result.left_out.is_empty()
  }

  claim if succeeds { result.is_own_chain_retired == is_retired }

  claim if succeeds and not is_retired and quarter is some(asked) and last is none {
    result.periods.first()?.quarter == asked
  }

  // The span is the one that was asked for, and it's refused just if an end can't be compared.
  claim if not is_retired and quarter is some(asked) {
    span = Span { first: asked, last: last else asked }
    succeeds == (is_choice(db, user, span.first) and is_choice(db, user, span.last))
      and if succeeds { result.span == span }
  }

  // Every chain is pooled over the span's remaining quarters, and the rest are named.
  claim if succeeds and result.span is some(span) {
    quarters = pooled_counts.remaining(db, user, span)
    pooled_counts.leaves_none_out(db, result.chains, quarters)
      and every chain in result.chains { pooled_counts.covers(db, chain, quarters) }
  }

  claim if succeeds and result.span is some(span) {
    result.left_out.map(it => it.quarter)
      == span.quarters().filter(it => not is_choice(db, user, it))
  }

  claim if succeeds and result.span is some(span) and span.first != span.last {
    result.periods.map(it => it.quarter) == pooled_counts.remaining(db, user, span).reversed()
  }

  claim if succeeds and result.span is some(span) and span.fault() is not none {
    result.chains.is_empty() and result.periods.is_empty()
  }

  // No total has a guest too many or too few, or mixes two scales.
  claim if succeeds {
    every chain in result.chains { pooled_counts.adds_up(db, chain) }
  }

  // A manager is sent no counts of an open quarter, not even their own chain's.
  claim if succeeds and user.role < Role.analyst.rank() {
    (every shown in result.periods { is_closed(db, shown.quarter) })
      and every chain in result.chains {
        (every used in chain.used { is_closed(db, used) })
          and every gap in chain.gaps { is_closed(db, gap.quarter) }
      }
  }

  // A refusal would put the error page in Translate's place, and that doesn't follow changes.
  if access.manages_retired_chain(db, user) {
    return Comparison { choices: [], is_own_chain_retired: true }
  }

  choices = db.quarters.all().reversed().keys().filter(it => access.may_compare(db, user, it))
  start = if quarter is some(wanted) {
    position_of(wanted, choices)
  } else {
    choices.find_where(it => period(db, user, it).chains.size >= 2) else 0
  }

  if last is some(wanted) { _ = position_of(wanted, choices) }
  first = choices.get(start) else return Comparison { choices }
  span = Span { first, last: last else first }
  remaining = pooled_counts.remaining(db, user, span)
  left_out = span.quarters().filter(it => not is_choice(db, user, it))
  shown: List<Quarter> = if span.is_one_quarter() {
    choices[start..min(start + period_count, choices.size)]
  } else {
    remaining.reversed()
  }

  Comparison {
    choices,
    span,
    chains: pooled_counts.of_chains(db, user, remaining),
    left_out: left_out.map(it => LeftOut { quarter: it, is_open: db.is_open(it) }),
    periods: shown.map(it => period(db, user, it)),
  }
}

fn position_of(wanted: Quarter, choices: [Quarter]) -> Int {
  choices.find(wanted) else fail calls.not_found("{wanted.label()} isn't ready for you to compare.")
}

fn period(db: State, user: User, quarter: Quarter) -> Period {
  claim result.quarter == quarter and has_saved_counts(db, result)
  claim if access.may_compare(db, user, quarter) { leaves_none_out(db, result) }

  var found = Period { quarter, is_open: db.is_open(quarter), chains: [], awaited: [] }
  listed = db.chains_by_name()
  for done, (id, chain) in listed {
    invariant found.quarter == quarter and has_saved_counts(db, found)
    invariant if access.may_compare(db, user, quarter) {
      every i in 0..done { is_shown(db, found, listed[i].0) }
    }

    if counts.newest(db, user, quarter, id)?.tally is some(tally) {
      found.chains.push(RatedChain { id, name: chain.shown_name(), tally })
    } else if found.is_open and not chain.is_retired {
      found.awaited.push(chain.shown_name())
    }
  }

  found
}

spec fn is_closed(db: State, quarter: Quarter) -> Bool {
  db.quarters.row(quarter) is some(:closed(_))
}

// Whether each chain that's shown has its own name, and its own newest counts for that quarter.
spec fn has_saved_counts(db: State, shown: Period) -> Bool {
  every chain in shown.chains {
    db.chains.row(chain.id)?.shown_name() == chain.name
      and db.counts(shown.quarter, chain.id) == chain.tally
  }
}

spec fn leaves_none_out(db: State, shown: Period) -> Bool {
  every id: Text {
    if db.chains.row(id) is not none { is_shown(db, shown, id) }
  }
}

// A chain with no counts doesn't have to be.
spec fn is_shown(db: State, shown: Period, id: Text) -> Bool {
  db.counts(shown.quarter, id) is none or any chain in shown.chains { chain.id == id }
}
