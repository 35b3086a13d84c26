// Picking a mark, and seeing its equivalents.
import widgets/tabs
import ../../share/pooling { PooledChain }
import ../../share/totals { percent }
import ../../share/translation
import ../../src/comparison { Comparison }
import ./choice { Choice }
import ./coverage { Coverage }
import ./equivalent_tables { EveryMark, OverTime }
import ./framing { Framing }
import ./histogram { Histogram, TotalsLine }
import ./lined_up { LinedUp }
import ./side_by_side { ShareFigures, SideBySide }

pub table Tab  | title: Str {
  side_by_side | "Side by side"
  lined_up     | "Lined up"
  every_mark   | "Every mark"
  over_time    | "Over time"
}

// With no `chain`, it starts from the person's own.
pub view Translator(
  compared: Comparison,
  own_chain: Text?,
  edit chain: Text,
  edit mark: Int?,
  edit tab: Tab,
) {
  live chains = compared.chains
  live framing = Framing.of(compared)
  live choice =
    Choice.among(@chains, if @chain.is_empty() { own_chain else "" } else { @chain }, @mark)

  fn pick(picked: Choice) { (@chain, @mark) = (picked.chain.id, picked.mark) }

  chosen = @choice else return

  <Picker chains={@chains} choice={chosen} framing={@framing} on.pick={pick(value)}/>
  <tabs.Tabs
    id="layouts"
    aria-label="How to show it"
    items={Tab.all}
    selected={@tab}
    on.select={@tab = value}
  >
    view label(item) { {item.title} }
  </tabs.Tabs>
  <tabs.Panel id="layouts">
    match @tab {
      :side_by_side => <SideBySide
        chains={@chains}
        choice={chosen}
        framing={@framing}
        on.pick={pick(value)}
      />
      :lined_up => <LinedUp
        chains={@chains}
        choice={chosen}
        framing={@framing}
        on.pick={pick(value)}
      />
      :every_mark => <EveryMark compared={compared} choice={chosen} framing={@framing}/>
      :over_time => <OverTime compared={compared} choice={chosen} framing={@framing}/>
    }
  </tabs.Panel>
}

view Picker(chains: List<PooledChain>, choice: Choice, framing: Framing, on.pick: Choice) {
  live totals = choice.chain.totals

  fn move_to(id: Str) {
    if chains.first_where(it => it.id == id) is some(target) { on.pick(choice.carried_to(target)) }
  }

  <div class="card picker">
    <div class="stack">
      <label>
        "From this chain"
        <select value={choice.chain.id} on.change={move_to(value)}>
          for chain in chains { <option value={chain.id}>{chain.name}</option> }
        </select>
      </label>
      <div class="marks" role="group" aria-label="Mark to translate">
        for mark in @totals.scale.marks() key mark {
          <button
            aria-label="Translate {mark}"
            aria-pressed={mark == choice.mark}
            on.click={on.pick(Choice { chain: choice.chain, mark })}
          >
            "{mark}"
          </button>
        }
      </div>
      <TotalsLine totals={@totals}/>
      <Coverage chain={choice.chain} framing={framing} has_guests={false}/>
    </div>
    <Histogram totals={@totals} chosen={choice.mark}/>
    <div class="stack reading" role="status">
      <h2>{choice.label()}</h2>
      <ShareFigures totals={@totals} mark={choice.mark}/>
      <PlaceSentence choice={choice}/>
    </div>
  </div>
}

view PlaceSentence(choice: Choice) {
  live place = translation.place_of(choice.chain.totals, choice.mark)
  live distance = percent(@place.part, @place.whole)
  live guests = choice.chain.totals.split(choice.mark).at

  <p class="muted place">
    if @guests == 0 {
      "Nobody gave this mark. It would fall {@distance} of the way from the lowest review to the highest."
    } else {
      "{@guests.with_noun("guest", "guests")} gave this mark. Its middle is {@distance} of the way from the lowest review to the highest."
    }
  </p>
}
