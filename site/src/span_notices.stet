// What someone has to know about a span before they rely on its figures.
import icons { Icon }
import ../../src/comparison { Comparison, Period }
import ./framing { Framing }
import ./quarter_words { in_full }

pub view SpanNotices(compared: Comparison) {
  live span = compared.span
  live open = open_periods(compared)

  if @span.fault() is some(fault) {
    <p class="alert danger" role="alert">
      <Icon name={icons.calendar_x}/>
      <span>
        match fault {
          :backward => "{@span.label()} is backward. The first quarter can't come after the last."
          :too_long => "{@span.label()} is too long. A span has twelve quarters at most."
        }
      </span>
    </p>
  }
  if not @open.is_empty() {
    <p class="alert warning">
      <Icon name={icons.hourglass}/>
      <span>
        {still_open(@open)}
        for period in @open if not period.awaited.is_empty() {
          names = period.awaited.join(", ")
          if Framing.of(compared).names_quarters {
            <span class="awaited">" Still to report for {period.quarter.label()}: {names}."</span>
          } else {
            " Still to report: {names}."
          }
        }
      </span>
    </p>
  }
  if not compared.left_out.is_empty() {
    <p class="alert left-out">
      <Icon name={icons.calendar_minus}/>
      <span>{left_out(compared).join(" ")}</span>
    </p>
  }
}

// The open quarters and those that are left out, for a download.
pub fn caveats(compared: Comparison) -> List<Text> {
  open = open_periods(compared)
  if open.is_empty() { left_out(compared) } else { [still_open(open)] + left_out(compared) }
}

fn open_periods(compared: Comparison) -> List<Period> {
  compared.remaining.filter(it => it.is_open)
}

fn still_open(periods: [Period]) -> Text {
  verb = if periods.size == 1 { "is" } else { "are" }
  "{in_full(periods.map(it => it.quarter))} {verb} still open, so these figures may change."
}

// A sentence for each of the two reasons that applies.
fn left_out(compared: Comparison) -> List<Text> {
  [true, false].filter_map(is_open => {
    quarters = compared.left_out.filter(it => it.is_open == is_open).map(it => it.quarter)
    if quarters.is_empty() { return none }
    verb = if quarters.size == 1 { "is" } else { "are" }
    why = if is_open { "still open" } else { "never opened" }
    "{in_full(quarters)} {verb} left out for every chain ({why})."
  })
}
