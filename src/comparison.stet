// The chains' counts side by side. The page does the translating, with share/translation.stet, so
// that picking a mark needs no call.
import calls
import server/backend { User }
import ../share/pooling { PooledChain }
import ../share/quarter { Quarter }
import ../share/span { Span }
import ./access
import ./pooled_counts
import ./pooled_counts { are_pooled, is_choice }
import ./roles { Role }
import ./state { State }

// One quarter by itself.
pub data Period {
  key quarter: Quarter,
  is_open: Bool,
  chains: List<PooledChain>,  // over just this quarter
  awaited: List<Text>,        // the names of those that may still enter counts
}

// A quarter of the span that the user may not compare. If it isn't open, it was never opened.
pub data LeftOut { key quarter: Quarter, is_open: Bool }

// One quarter is a span like any other. A span that has a fault has no chains and no quarters.
pub data Comparison {
  choices: List<Quarter>,  // all that the user may compare, from the newest
  span: Span,
  chains: List<PooledChain> = [],  // over the span's remaining quarters, by name
  remaining: List<Period> = [],    // from the oldest, as are the next two
  left_out: List<LeftOut> = [],
  earlier: List<Period> = [],  // before the span, and only for Over time
}

// The first two aren't refusals, which would put the error page in Translate's place. That page
// doesn't follow changes.
pub type Outcome = own_chain_retired | no_choices | compared(Comparison)

// Compares the chains from `first` to `last`. Either end may be left out, as `choose_span` says.
export query of_span(user: User, db: State, first: Quarter?, last: Quarter? = none) -> Outcome {
  // A retired chain's manager is told so, and nothing else. Nobody else gets that answer.
  spec is_retired = user.role < Role.analyst.rank()
    and db.managers.row(user.id) is some(own)
    and db.chains.row(own)?.is_retired == true
  claim is_retired == (succeeds and result is :own_chain_retired)

  // The span is the one that was asked for, and it's refused just if an end can't be compared.
  claim if not is_retired and first is some(asked) {
    span = Span { first: asked, last: last else asked }
    succeeds == (is_choice(db, user, span.first) and is_choice(db, user, span.last))
      and if succeeds { result is :compared(found) and found.span == span }
  }

  // Each of its quarters either remains or is named as left out.
  claim if succeeds and result is :compared(found) {
    found.remaining.map(it => it.quarter) == pooled_counts.remaining(db, user, found.span)
      and found.left_out.map(it => it.quarter)
        == found.span.quarters().filter(it => not is_choice(db, user, it))
  }

  // Every chain is pooled over those that remain, and over each period's own quarter.
  claim if succeeds and result is :compared(found) {
    are_pooled(db, found.chains, pooled_counts.remaining(db, user, found.span))
  }

  claim if succeeds and result is :compared(found) {
    (every shown in found.remaining { has_saved_counts(db, shown) })
      and every shown in found.earlier { has_saved_counts(db, shown) }
  }

  claim if succeeds and result is :compared(found) and found.span.fault() is not none {
    found.chains.is_empty() and found.remaining.is_empty() and found.earlier.is_empty()
  }

  // A manager is sent no counts of an open quarter, not even their own chain's.
  claim if succeeds and result is :compared(found) and user.role < Role.analyst.rank() {
    (every shown in found.remaining { is_closed(db, shown.quarter) })
      and (every shown in found.earlier { is_closed(db, shown.quarter) })
      and every chain in found.chains {
        (every used in chain.used { is_closed(db, used) })
          and every gap in chain.gaps { is_closed(db, gap.quarter) }
      }
  }

  if access.manages_retired_chain(db, user) { return :own_chain_retired }
  choices = db.quarters.all().reversed().keys().filter(it => is_choice(db, user, it))
  span = choose_span(db, user, choices, first, last) else return :no_choices
  :compared(compare(db, user, choices, span))
}

// Refuses an end that isn't among the choices. With no first quarter, it's the newest that has two
// chains to compare, and with no last one, it's the same as the first.
fn choose_span(
  db: State,
  user: User,
  choices: [Quarter],
  first: Quarter?,
  last: Quarter?,
) -> Span? {
  proved require every quarter in choices { is_choice(db, user, quarter) }

  for end in [first, last] {
    if end is some(wanted) and not choices.has(wanted) {
      fail calls.not_found("{wanted.label()} isn't ready for you to compare.")
    }
  }

  start = try (first
    else choices.first_where(it => pooled_counts.of_chains(db, user, [it]).size >= 2)
    else choices.first())
  Span { first: start, last: last else start }
}

fn compare(db: State, user: User, choices: [Quarter], span: Span) -> Comparison {
  proved require every quarter in choices { is_choice(db, user, quarter) }

  remaining = pooled_counts.remaining(db, user, span)
  left_out = span.quarters().filter(it => not is_choice(db, user, it))
  Comparison {
    choices,
    span,
    chains: pooled_counts.of_chains(db, user, remaining),
    remaining: remaining.map(it => period(db, user, it)),
    left_out: left_out.map(it => LeftOut { quarter: it, is_open: db.is_open(it) }),
    earlier: span.earlier_among(choices).map(it => period(db, user, it)),
  }
}

fn period(db: State, user: User, quarter: Quarter) -> Period {
  proved require is_choice(db, user, quarter)
  claim result.quarter == quarter and has_saved_counts(db, result)

  chains = pooled_counts.of_chains(db, user, [quarter])
  is_open = db.is_open(quarter)
  Period { quarter, is_open, awaited: if is_open { awaited(db, chains) } else { [] }, chains }
}

fn awaited(db: State, reported: [PooledChain]) -> List<Text> {
  ids = Set.of(reported.map(it => it.id))
  db.chains_by_name()
    .filter(((id, chain)) => not chain.is_retired and not ids.has(id))
    .map(((_, chain)) => chain.shown_name())
}

// ## For claims

spec fn is_closed(db: State, quarter: Quarter) -> Bool {
  db.quarters.row(quarter) is some(:closed(_))
}

// Whether a period has every chain that has counts in its quarter, with just those counts.
spec fn has_saved_counts(db: State, shown: Period) -> Bool {
  are_pooled(db, shown.chains, [shown.quarter])
}
