// What a manager is told about a closed quarter: their chain's figures, and what its commonest mark
// translates to at the others.
import ../share/quarter { Quarter }
import ../share/scale { Mark }
import ../share/totals { percent, Totals }
import ../share/translation
import ./access
import ./chain_names
import ./state { State }

// A chain's name as it's mailed, its final counts, and one of its marks.
pub data ChainMark { id: Text, name: Text, totals: Totals, mark: Mark } where totals.scale.has(mark)

// `others` is by name. It's none if the manager may not be told of them.
pub data Results { quarter: Quarter, own: ChainMark, others: List<ChainMark>? }

// Returns none unless they manage this chain, and it has counts in this closed quarter.
pub fn for_manager(db: State, manager_id: Str, quarter: Quarter, chain_id: Str) -> Results? {
  claim (result is not none)
    == (db.managers.row(manager_id) == chain_id
      and db.chains.row(chain_id) is not none
      and db.quarters.row(quarter) is some(:closed(_))
      and db.counts(quarter, chain_id) is not none)

  claim if result is some(found) {
    found.quarter == quarter
      and found.own.id == chain_id
      and is_as_saved(db, quarter, found.own)
      and found.own.mark == found.own.totals.commonest()
  }

  // A retired chain may have been sold to a competitor, so its managers are told of no other.
  claim if result is some(found) {
    (found.others is none) == (db.chains.row(chain_id)?.is_retired == true)
  }

  // Each other chain has the equivalent that Translate shows, and none with counts is left out.
  claim if result is some(found) and found.others is some(others) {
    (every other in others { is_equivalent(db, quarter, found.own, other) }) and every id: Text {
      if db.chains.row(id) is not none { is_listed(db, quarter, found.own, others, id) }
    }
  }

  if access.managed_chain(db, manager_id) != chain_id { return none }
  totals = (try access.final_counts(db, manager_id, quarter, chain_id)).totals()
  name = chain_names.mailed(try db.chains.get(chain_id)?.typed_name)
  own = ChainMark { id: chain_id, name, totals, mark: totals.commonest() }
  if not access.may_be_mailed_others(db, manager_id) {
    return Results { quarter, own, others: none }
  }

  var others = List<ChainMark>()
  listed = db.chains_by_name()
  for done, (id, chain) in listed {
    invariant every other in others { is_equivalent(db, quarter, own, other) }
    invariant every i in 0..done { is_listed(db, quarter, own, others, listed[i].0) }

    if id == chain_id { continue }
    theirs = access.final_counts(db, manager_id, quarter, id)?.totals() else continue
    mark = translation.translate(own.totals, own.mark, theirs)
    others.push(ChainMark { id, name: chain_names.mailed(chain.typed_name), totals: theirs, mark })
  }

  Results { quarter, own, others }
}

// ## The wording

pub fn Results.subject(self) -> Text { "{@own.name}'s results for {@quarter.label()}" }

pub fn Results.text(self, site_url: Href) -> Text {
  link: Href = "{site_url}/translate?quarter={@quarter}&chain={@own.id}&mark={@own.mark}"
  paragraphs: List<Text> = [
    "{@quarter.label()} has been closed, so its counts are final.",
    own_figures(@own),
    @comparison(),
    "Open Translate at this mark:\n{link}\n",
  ]

  paragraphs.join("\n\n")
}

fn own_figures(own: ChainMark) -> Text {
  (totals, split) = (own.totals, own.totals.split(own.mark))
  (below, at, above) = (
    percent(split.below, totals.guests()),
    percent(split.at, totals.guests()),
    percent(split.above, totals.guests()),
  )

  flag = if totals.has_few_guests() { "only " } else { "" }
  """
    {own.name} had {flag}{guests(totals)}, with an average of {totals.average()} on {totals.scale.label()}.
    Its commonest mark was {own.mark}, with {below} below, {at} at and {above} above.
    """
}

fn Results.comparison(self) -> Text {
  others = @others else return "You can't compare the chains, because yours has been retired."
  if others.is_empty() { return "No other chain has counts for {@quarter.label()}." }
  "At the other chains, that mark translates to:\n{others.map(line_for).join("\n")}"
}

fn line_for(other: ChainMark) -> Text {
  line = "{other.name}: {other.mark} on {other.totals.scale.label()}"
  if other.totals.has_few_guests() { "{line} (only {guests(other.totals)})" } else { line }
}

fn guests(totals: Totals) -> Text { totals.guests().with_noun("guest", "guests") }

// ## For claims

// Whether a chain has its own name, and its own newest counts for the quarter, on their scale.
spec fn is_as_saved(db: State, quarter: Quarter, chain: ChainMark) -> Bool {
  db.chains.row(chain.id) is some(saved)
    and chain.name == chain_names.mailed(saved.typed_name)
    and db.counts(quarter, chain.id) is some(tally)
    and chain.totals.scale == tally.scale
    and every i, count in tally.counts { chain.totals.counts[i] == count }
}

spec fn is_equivalent(db: State, quarter: Quarter, own: ChainMark, other: ChainMark) -> Bool {
  other.id != own.id
    and is_as_saved(db, quarter, other)
    and other.mark == translation.translate(own.totals, own.mark, other.totals)
}

// Their own chain doesn't have to be, and nor does one with no counts.
spec fn is_listed(
  db: State,
  quarter: Quarter,
  own: ChainMark,
  others: [ChainMark],
  id: Text,
) -> Bool {
  id == own.id or db.counts(quarter, id) is none or any other in others { other.id == id }
}
