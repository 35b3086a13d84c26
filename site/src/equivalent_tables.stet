// The two tables of equivalents: all of a chain's marks in one span, and one mark over time.
import browser
import ../../share/pooling { PooledChain }
import ../../src/comparison { Comparison, Period }
import ./choice { Choice }
import ./column_scroll
import ./framing { Framing }
import ./marks_download { download }
import ./marks_table { ChainMarks, Marks, MarksTable, table_id }

pub view EveryMark(compared: Comparison, choice: Choice, framing: Framing) {
  live marks = every_mark(choice, framing, choice.others_among(compared.chains))

  // The title changes with the chain and the span.
  task follow_chosen {
    restart on @marks.chosen_column, @marks.title

    _ = await Window.next_frame()
    column_scroll.bring_into_view(table_id, @marks.chosen_position())
  }

  <MarksTable
    marks={@marks}
    framing={framing}
    on.download={download(compared, choice, chains => every_mark(choice, framing, chains))}
  />
}

fn every_mark(choice: Choice, framing: Framing, chains: [PooledChain]) -> Marks {
  scale = choice.chain.totals.scale
  choices = scale.marks().map(mark => Choice { chain: choice.chain, mark })
  Marks {
    title: "Every mark at {choice.chain.name}, translated for {framing.when}",
    headings: scale.marks().map(mark => "{mark} of {scale.highest}"),
    rows: chains.map(chain => ChainMarks {
      chain,
      marks: choices.map(it => "{it.mark_in(chain)}"),
    }),
    chosen_column: choice.mark - scale.lowest,
  }
}

pub view OverTime(compared: Comparison, choice: Choice, framing: Framing) {
  live periods = compared.earlier + compared.remaining

  <MarksTable
    marks={over_time(@periods, choice, framing, choice.others_among(compared.chains))}
    framing={framing}
    pins_last={framing.has_span_column}
    on.download={download(compared, choice, chains => over_time(@periods, choice, framing, chains))}
  />
  <p class="muted footnote">
    "A dash means that one of the two chains had no counts then, or used another scale."
  </p>
}

fn over_time(periods: [Period], choice: Choice, framing: Framing, chains: [PooledChain]) -> Marks {
  var title = "{choice.label()}, translated by each quarter's own counts"
  var headings = periods.map(heading)
  if framing.has_span_column {
    title.add(" and for {framing.when}")
    headings.push("Whole span")
  }

  rows = chains.map(chain => {
    var marks = periods.map(period => equivalent_then(period, choice, chain) else "")
    if framing.has_span_column { marks.push("{choice.mark_in(chain)}") }
    ChainMarks { chain, marks }
  })

  Marks { title, chosen_column: headings.size - 1, headings, rows }
}

// Returns none if either chain had no counts then, or another scale, on which a mark meant
// something else.
fn equivalent_then(period: Period, choice: Choice, target: PooledChain) -> Text? {
  source = try on_same_scale(period, choice.chain)
  "{Choice { chain: source, mark: choice.mark }.mark_in(try on_same_scale(period, target))}"
}

fn on_same_scale(period: Period, chain: PooledChain) -> PooledChain? {
  period.chains.first_where(it => it.id == chain.id and it.totals.scale == chain.totals.scale)
}

fn heading(period: Period) -> Text {
  if period.is_open { "{period.quarter.label()} (open)" } else { period.quarter.label() }
}
