// The two tables of equivalents: all of a chain's marks in one span, and one mark over time.
import ../../share/pooling { PooledChain }
import ../../src/comparison { Comparison, Period }
import ./choice { Choice }
import ./framing { Framing }
import ./marks_table { ChainMarks, Marks }
import ./span_notices

pub fn every_mark(compared: Comparison, framing: Framing, choice: Choice) -> Marks {
  scale = choice.chain.totals.scale
  choices = scale.marks().map(mark => Choice { chain: choice.chain, mark })
  Marks {
    title: "Every mark at {choice.chain.name}, translated for {framing.when}",
    headings: scale.marks().map(mark => "{mark} of {scale.highest}"),
    rows: chosen_first(compared, choice)
      .map(chain => ChainMarks { chain, marks: choices.map(it => "{it.mark_in(chain)}") }),
    chosen_column: choice.mark - scale.lowest,
    caveats: span_notices.caveats(compared),
  }
}

// The columns begin with the oldest quarter. A span of several has one more, for all of it.
pub fn over_time(compared: Comparison, framing: Framing, choice: Choice) -> Marks {
  in_order = compared.earlier + compared.remaining
  var title = "{choice.label()}, translated by each quarter's own counts"
  var headings = in_order.map(heading)
  if framing.has_span_column {
    title.add(" and for {framing.when}")
    headings.push("Whole span")
  }

  rows = chosen_first(compared, choice).map(chain => {
    var marks = in_order.map(period => equivalent_then(period, choice, chain) else "")
    if framing.has_span_column { marks.push("{choice.mark_in(chain)}") }
    ChainMarks { chain, marks }
  })

  caveats = span_notices.caveats(compared)
  Marks { title, chosen_column: headings.size - 1, headings, rows, caveats }
}

// Returns none if either chain had no counts then, or another scale, on which a mark meant
// something else.
fn equivalent_then(period: Period, choice: Choice, target: PooledChain) -> Text? {
  source = try on_same_scale(period, choice.chain)
  "{Choice { chain: source, mark: choice.mark }.mark_in(try on_same_scale(period, target))}"
}

fn on_same_scale(period: Period, chain: PooledChain) -> PooledChain? {
  period.chains.first_where(it => it.id == chain.id and it.totals.scale == chain.totals.scale)
}

fn chosen_first(compared: Comparison, choice: Choice) -> List<PooledChain> {
  compared.chains.sorted_by(chain => chain.id != choice.chain.id)
}

fn heading(period: Period) -> Text {
  if period.is_open { "{period.quarter.label()} (open)" } else { period.quarter.label() }
}
