// Each chain's guests as a strip, from its lowest mark to its highest. One line crosses all the
// strips at the chosen mark's place, which shows why it translates as it does.
import ../../share/pooling { PooledChain }
import ../../share/scale { Mark }
import ../../share/totals { percent }
import ../../share/translation
import ./choice { Choice }
import ./coverage { Coverage }
import ./framing { Framing }
import ./histogram { side_of }

pub view LinedUp(chains: List<PooledChain>, choice: Choice, framing: Framing, on.pick: Choice) {
  live place = translation.place_of(choice.chain.totals, choice.mark)
  live position = width_of(@place.part, @place.whole)

  <p class="muted">
    "Each strip is all of a chain's guests, from its lowest mark to its highest. The line runs through the middle of your mark, and crosses its equivalent in every other strip."
  </p>
  <ul class="strips">
    for chain in chains {
      mark = choice.mark_in(chain)
      <li class.source={chain.id == choice.chain.id}>
        <div class="chain">
          <span class="name">{chain.name}</span><Coverage chain={chain} framing={framing}/>
        </div>
        <div class="strip">
          for other in chain.totals.scale.marks() key other {
            <Stretch
              chain={chain}
              mark={other}
              chosen={mark}
              on.click={on.pick(Choice { chain, mark: other })}
            />
          }
          <span class="place-line" style.left="{@position}%"></span>
        </div>
        <span class="equivalent"><b>"{mark}"</b>" of {chain.totals.scale.highest}"</span>
      </li>
    }
  </ul>
}

// The guests who gave one mark. The picker does the same job for the keyboard, so these aren't a
// hundred more stops for Tab.
view Stretch(chain: PooledChain, mark: Mark, chosen: Mark, on.click) {
  live guests = chain.totals.split(mark).at
  live width = width_of(@guests, chain.totals.guests())

  if @guests > 0 {
    <button
      class="plain stretch side-{side_of(mark, chosen)}"
      class.slim={@width < 7.0}
      tabindex="-1"
      style.width="{@width}%"
      aria-label="{mark} at {chain.name}"
      data-tip="Mark {mark}: {percent(@guests, chain.totals.guests())} of guests"
      on.click={on.click()}
    >
      if @width >= 2.5 { <span>"{mark}"</span> }
    </button>
  }
}

// As a percentage of a strip.
fn width_of(part: Int, whole: Int) -> F64 { (100.0 * F64(part) / F64(whole)).round_to(3) }
