// Each chain's distribution, with the equivalent mark picked out.
import ../../share/pooling { PooledChain }
import ../../share/scale { Mark }
import ../../share/totals { percent, Totals }
import ../../share/translation
import ./choice { Choice }
import ./coverage { Coverage }
import ./framing { Framing }
import ./histogram { Histogram, tallest_share }

pub view SideBySide(chains: List<PooledChain>, choice: Choice, framing: Framing, on.pick: Choice) {
  // One ceiling for all, so that equal heights are equal shares.
  live ceiling = chains.map(chain => tallest_share(chain.totals)).max()

  <ul class="cards equivalents">
    for chain in chains {
      <ChainCard
        chain={chain}
        choice={choice}
        framing={framing}
        ceiling={@ceiling}
        on.pick={on.pick(choice.carried_to(chain))}
      />
    }
  </ul>
}

view ChainCard(chain: PooledChain, choice: Choice, framing: Framing, ceiling: F64?, on.pick) {
  live is_source = chain.id == choice.chain.id
  live mark = choice.mark_in(chain)

  <li class="card" class.source={@is_source}>
    <header>
      <div>
        <h3>
          <button class="plain" aria-label="Translate from {chain.name}" on.click={on.pick()}>
            {chain.name}
          </button>
        </h3>
        <small class="muted spread">
          if @is_source { "Your choice" } else { {spread(choice, chain.totals)} }
        </small>
      </div>
      <p class="equivalent"><b>"{@mark}"</b>" of {chain.totals.scale.highest}"</p>
    </header>
    <Histogram totals={chain.totals} chosen={@mark} ceiling={ceiling}/>
    <ShareFigures totals={chain.totals} mark={@mark}/>
    <Coverage chain={chain} framing={framing}/>
  </li>
}

// Says how many of the other chain's marks the chosen one's guests stand beside.
fn spread(choice: Choice, target: Totals) -> Text {
  marks = translation.overlapping(choice.chain.totals, choice.mark, target)
  match (marks.first(), marks.last()) {
    (some(low), some(high)) if low < high => "Overlaps {low} to {high}"
    (some(only), _) => "Falls within {only}"
    else => "Nearest mark"
  }
}

// This is also the key to the histograms' colors.
pub view ShareFigures(totals: Totals, mark: Mark) {
  live split = totals.split(mark)

  <dl class="share-figures">
    <div class="side-below"><dt>"Below"</dt><dd>{percent(@split.below, totals.guests())}</dd></div>
    <div class="side-at"><dt>"At"</dt><dd>{percent(@split.at, totals.guests())}</dd></div>
    <div class="side-above"><dt>"Above"</dt><dd>{percent(@split.above, totals.guests())}</dd></div>
  </dl>
}
