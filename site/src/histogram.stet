// A chain's guests, drawn as a bar for each mark.
import ../../share/scale { Mark }
import ../../share/totals { percent, Totals }

// The share of guests who gave the commonest mark, from 0 to 1.
pub fn tallest_share(totals: Totals) -> F64 {
  F64(totals.counts.max() else 0) / F64(totals.guests())
}

// The class that colors a mark by which side of the chosen one it's on.
pub fn side_of(mark: Mark, chosen: Mark?) -> Literal {
  pivot = chosen else return "plain"
  if mark < pivot { "below" } else if mark == pivot { "at" } else { "above" }
}

// A bar's full height stands for `ceiling` of the guests. Histograms that are compared share one.
pub view Histogram(totals: Totals, chosen: Mark? = none, ceiling: F64? = none) {
  live full = (ceiling else tallest_share(totals)) * F64(totals.guests())

  <div class="histogram">
    for mark in totals.scale.marks() key mark {
      guests = totals.split(mark).at
      summary =
        "Mark {mark}: {guests.with_noun("guest", "guests")}, {percent(guests, totals.guests())}"
      <div
        class="column side-{side_of(mark, chosen)}"
        role="img"
        aria-label={summary}
        data-tip={summary}
      >
        <div class="track">
          <div
            class="bar"
            class.none={guests == 0}
            style.height="{(100.0 * F64(guests) / @full).round_to(1)}%"
          ></div>
        </div>
        <span>"{mark}"</span>
      </div>
    }
  </div>
}

// The number of guests and their average, to go under a histogram.
pub view TotalsLine(totals: Totals) {
  <p class="muted totals-line">
    "{totals.guests().with_noun("guest", "guests")}, average {totals.average()} of {totals.scale.highest}"
  </p>
}
