// What a chain's figures rest on: how many guests, and which quarters.
import ../../share/pooling { Gap, PooledChain }
import ./framing { Framing }
import ./quarter_words { in_short }

// Unless the quarters are named, there's only the flag for few guests. Where the number of guests
// is already shown, `has_guests` can leave it out.
pub view Coverage(chain: PooledChain, framing: Framing, has_guests: Bool = true) {
  live guests = chain.totals.guests().with_noun("guest", "guests")
  live is_few = chain.totals.has_few_guests()

  if framing.names_quarters or @is_few {
    <div class="coverage">
      if @is_few {
        <span class="status warning">"Only {@guests}"</span>
      } else if has_guests {
        <span>{@guests}</span>
      }
      if framing.names_quarters { <span class="used">{in_short(chain.used)}</span> }
      if not chain.gaps.is_empty() {
        <span class="gaps">{why_lacking(chain.gaps)}</span>
      }
    </div>
  }
}

// A sentence for each reason, in the order that they first came up.
pub fn why_lacking(gaps: [Gap]) -> Text {
  firsts = gaps.filter(gap => gaps.first_where(it => it.scale == gap.scale) == gap)
  sentences = firsts.map(first => {
    quarters = gaps.filter(it => it.scale == first.scale).map(it => it.quarter)
    scale = first.scale else return "No counts for {in_short(quarters)}."
    verb = if quarters.size == 1 { "was" } else { "were" }
    "{in_short(quarters)} {verb} on {scale.label()}."
  })

  sentences.join(" ")
}
