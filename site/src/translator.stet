// Picking a mark, and seeing its equivalents.
import ../../share/tally { percent }
import ../../share/translation
import ../../src/comparison { Period, RatedChain }
import ./choice { Choice }
import ./histogram { Histogram, TallyLine }
import ./side_by_side { ShareFigures, SideBySide }

// `periods` begins with the quarter to show. With no `chain`, it starts from the person's own.
pub view Translator(periods: List<Period>, own_chain: Text?, edit chain: Text, edit mark: Int?) {
  live chains = periods.first()?.chains else []
  live choice =
    Choice.among(@chains, if @chain.is_empty() { own_chain else "" } else { @chain }, @mark)

  // Moving to another chain carries the mark over, as its equivalent there.
  fn start_from(id: Str) {
    target = @chains.first_where(it => it.id == id) else return
    @mark = @choice.map(it => Int(it.equivalent(target.tally)))
    @chain = id
  }

  chosen = @choice else return

  <Picker
    chains={@chains}
    choice={chosen}
    on.chain={start_from(value)}
    on.mark={(@chain, @mark) = (chosen.chain.id, value)}
  />
  <SideBySide chains={@chains} choice={chosen} on.pick={start_from(value)}/>
}

view Picker(chains: List<RatedChain>, choice: Choice, on.chain: Text, on.mark: Int) {
  live tally = choice.chain.tally

  <div class="card picker">
    <div class="stack">
      <label>
        "From this chain"
        <select value={choice.chain.id} on.change={on.chain(value)}>
          for chain in chains { <option value={chain.id}>{chain.name}</option> }
        </select>
      </label>
      <div class="marks" role="group" aria-label="Mark to translate">
        for mark in @tally.scale.marks() key mark {
          <button
            aria-label="Translate {mark}"
            aria-pressed={mark == choice.mark}
            on.click={on.mark(mark)}
          >
            "{mark}"
          </button>
        }
      </div>
      <TallyLine tally={@tally}/>
    </div>
    <Histogram tally={@tally} chosen={choice.mark}/>
    <div class="stack reading" role="status">
      <h2>{choice.label()}</h2>
      <ShareFigures tally={@tally} mark={choice.mark}/>
      <PlaceSentence choice={choice}/>
    </div>
  </div>
}

view PlaceSentence(choice: Choice) {
  live place = translation.place_of(choice.chain.tally, choice.mark)
  live distance = percent(@place.part, @place.whole)

  <p class="muted place">
    if choice.chain.tally.split(choice.mark).at == 0 {
      "Nobody gave this mark. It would fall {@distance} of the way from the lowest review to the highest."
    } else {
      "The middle of these reviews is {@distance} of the way from the lowest to the highest."
    }
  </p>
}
