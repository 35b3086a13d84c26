// What a manager is told about a closed quarter: their chain's figures, and what its commonest mark
// translates to at the others.
import ../share/quarter { Quarter }
import ../share/scale { Mark }
import ../share/totals { percent, Totals }
import ../share/translation
import ./access
import ./chains
import ./state { State }

// A chain's final counts, and one of its marks.
pub data ChainMark { id: Text, name: Text, totals: Totals, mark: Mark } where totals.scale.has(mark)

// `others` is by name. It's none if the manager may not be told of them.
pub data Results { quarter: Quarter, own: ChainMark, others: List<ChainMark>? }

// Returns none unless they manage this chain, and it has counts in this closed quarter.
pub fn for_manager(db: State, manager_id: Str, quarter: Quarter, chain_id: Str) -> Results? {
  if access.managed_chain(db, manager_id) != chain_id { return none }
  totals = (try access.final_counts(db, manager_id, quarter, chain_id)).totals()
  name = try db.chains.get(chain_id)?.name
  own = ChainMark { id: chain_id, name, totals, mark: totals.commonest() }
  if not access.may_be_mailed_others(db, manager_id) {
    return Results { quarter, own, others: none }
  }

  others = chains.by_name(db).filter_map(chain => {
    if chain.id == chain_id { return none }
    theirs = (try access.final_counts(db, manager_id, quarter, chain.id)).totals()
    mark = translation.translate(own.totals, own.mark, theirs)
    ChainMark { id: chain.id, name: chain.details.name, totals: theirs, mark }
  })

  Results { quarter, own, others }
}

pub fn Results.subject(self) -> Text { "{on_one_line(@own.name)}'s results for {@quarter.label()}" }

pub fn Results.text(self, site_url: Href) -> Text {
  link: Href = "{site_url}/translate?quarter={@quarter}&chain={@own.id}&mark={@own.mark}"
  paragraphs: List<Text> = [
    "{@quarter.label()} has been closed, so its counts are final.",
    own_figures(@own),
    @comparison(),
    "Open Translate at this mark:\n{link}\n",
  ]

  paragraphs.join("\n\n")
}

fn own_figures(own: ChainMark) -> Text {
  (totals, split) = (own.totals, own.totals.split(own.mark))
  (below, at, above) = (
    percent(split.below, totals.guests()),
    percent(split.at, totals.guests()),
    percent(split.above, totals.guests()),
  )

  flag = if totals.has_few_guests() { "only " } else { "" }
  """
    {on_one_line(own.name)} had {flag}{guests(totals)}, with an average of {totals.average()} on {totals.scale.label()}.
    Its commonest mark was {own.mark}, with {below} below, {at} at and {above} above.
    """
}

fn Results.comparison(self) -> Text {
  others = @others else return "You can't compare the chains, because yours has been retired."
  if others.is_empty() { return "No other chain has counts for {@quarter.label()}." }
  "At the other chains, that mark translates to:\n{others.map(line_for).join("\n")}"
}

fn line_for(other: ChainMark) -> Text {
  line = "{on_one_line(other.name)}: {other.mark} on {other.totals.scale.label()}"
  if other.totals.has_few_guests() { "{line} (only {guests(other.totals)})" } else { line }
}

fn guests(totals: Totals) -> Text { totals.guests().with_noun("guest", "guests") }

// A name may have a tab or a line break in it, and a mail with one in its subject can't be sent.
fn on_one_line(name: Str) -> Text {
  var shown = ""
  for char in name.chars {
    shown.push_char(if char.is_unsafe_to_print() { ' ' } else { char })
  }

  shown
}
