// The two tables of equivalents: all of a chain's marks in one quarter, and one mark over time.
import ../../src/comparison { Period, RatedChain }
import ./choice { Choice }
import ./marks_table { Marks, MarksRow }

pub fn every_mark(period: Period, choice: Choice) -> Marks {
  scale = choice.chain.tally.scale
  choices = scale.marks().map(mark => Choice { chain: choice.chain, mark })
  Marks {
    title: "Every mark at {choice.chain.name}, translated for {heading(period)}",
    headings: scale.marks().map(mark => "{mark} of {scale.highest}"),
    rows: others(period, choice).map(chain => row(chain, choices.map(it => "{it.mark_in(chain)}"))),
    chosen_column: choice.mark - scale.lowest,
  }
}

// `periods` begins with the newest, and the table's columns with the oldest.
pub fn over_time(periods: [Period], choice: Choice) -> Marks {
  in_order = periods.reversed()
  Marks {
    title: "{choice.label()}, translated by each quarter's own counts",
    headings: in_order.map(heading),
    rows: others(periods[0], choice).map(chain => {
      row(chain, in_order.map(period => equivalent_then(period, choice, chain) else ""))
    }),
    chosen_column: periods.size - 1,
  }
}

// Returns none if either chain had no counts then, or another scale, on which a mark meant
// something else.
fn equivalent_then(period: Period, choice: Choice, target: RatedChain) -> Text? {
  source = try same_chain(period, choice.chain)
  "{Choice { chain: source, mark: choice.mark }.mark_in(try same_chain(period, target))}"
}

fn same_chain(period: Period, chain: RatedChain) -> RatedChain? {
  period.chains.first_where(it => it.id == chain.id and it.tally.scale == chain.tally.scale)
}

fn others(period: Period, choice: Choice) -> List<RatedChain> {
  period.chains.filter(chain => chain.id != choice.chain.id)
}

fn heading(period: Period) -> Text {
  if period.is_open { "{period.quarter.label()} (open)" } else { period.quarter.label() }
}

fn row(chain: RatedChain, marks: List<Text>) -> MarksRow {
  MarksRow { id: chain.id, name: chain.name, scale: chain.tally.scale.label(), marks }
}
