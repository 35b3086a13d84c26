// Adding a chain, and changing one.
import editing { Draft }
import widgets/dialog
import ../../share/scale { Scale }
import ../../src/chains { Details, ListedChain }
import ./layout { DialogButtons, Field }

pub view NewChainDialog(on.close) {
  var draft =
    Draft<Details>.blank().preset((edit new) => { new.scale.set(Scale { lowest: 1, highest: 5 }) })

  <dialog.Dialog aria-label="New chain" on.close={on.close()}>
    <h2>"New chain"</h2>
    <form
      edits={edit @draft}
      key={1}
      on.submit={
        _ = await Server.chains.add(form)
        await on.close()
      }
    >
      <ChainFields chain={edit @draft}/>
      <DialogButtons accept="Save" on.cancel={on.close()}/>
    </form>
  </dialog.Dialog>
}

pub view EditChainDialog(chain: ListedChain, on.close) {
  var draft = Draft.of(chain.details)

  <dialog.Dialog aria-label={chain.name} on.close={on.close()}>
    <h2>{chain.name}</h2>
    <form
      edits={edit @draft}
      key={chain.id}
      on.submit={
        await Server.chains.update(chain.id, form)
        await on.close()
      }
    >
      <ChainFields chain={edit @draft}/>
      <label><input type="checkbox" checked={edit @draft.is_retired}/>"Retired"</label>
      <p class="muted">
        "A retired chain isn't asked for counts, and its managers no longer see the other chains'. Closed quarters keep their counts, on the scale that they were given on."
      </p>
      <DialogButtons accept="Save" on.cancel={on.close()}/>
    </form>
  </dialog.Dialog>
}

view ChainFields(edit chain: Draft<Details>) {
  <Field label="Name" value={edit @chain.typed_name} required autofocus/>
  <div class="columns" style.--column-width="8rem">
    <label>
      "Lowest mark"
      <select value={edit @chain.scale.lowest}>
        for mark in 0..=1 { <option value={mark}>"{mark}"</option> }
      </select>
    </label>
    <label>
      "Highest mark"
      <select value={edit @chain.scale.highest}>
        for mark in 2..=10 { <option value={mark}>"{mark}"</option> }
      </select>
    </label>
  </div>
}
