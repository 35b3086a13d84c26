// The analysts' list of chains.
import editing { Draft }
import fields
import icons { Icon }
import extra/data_table
import widgets/dialog
import ../../share/scale { Scale }
import ../../src/chains { Details }
import ./layout { DialogButtons, Field }
import ./shell { Shell }

data ChainRow { id: Text, name: Text, scale: Text }

ChainRow is fields.Fields

view ChainsScreen() at "/chains" in Shell {
  live listed = await Server.chains.list()
  live rows = @listed.map(it => ChainRow {
    id: it.id,
    name: it.details.name,
    scale: it.details.scale.label(),
  })

  live columns = [data_table.column("name", "Chain"), data_table.column("scale", "Scale")]
  live table = data_table.table(@rows, row => row.id, @columns)
  var is_adding = false

  <title>"Chains"</title>
  <header>
    <hgroup>
      <h1>"Chains"</h1>
      <p>"Each chain asks its guests for a mark on a scale of its own."</p>
    </hgroup>
    <button class="primary" on.click={@is_adding = true}>
      <Icon name={icons.plus}/>
      "Add a chain"
    </button>
  </header>
  <data_table.Table table={@table} label="Chains" empty="There are no chains yet.">
    view cell(row, field) {
      match field {
        "name" => <span class="chain-name">{row.name}</span>
        else => <span class="scale">{row.scale}</span>
      }
    }
  </data_table.Table>
  if @table.page_count > 1 { <data_table.Footer table={@table}/> }
  if @is_adding { <NewChainDialog on.close={@is_adding = false}/> }
}

view NewChainDialog(on.close) {
  var draft =
    Draft<Details>.blank().preset((edit new) => { new.scale.set(Scale { lowest: 1, highest: 5 }) })

  <dialog.Dialog aria-label="New chain" on.close={on.close()}>
    <h2>"New chain"</h2>
    <form
      edits={edit @draft}
      key={1}
      on.submit={
        _ = await Server.chains.add(form)
        await on.close()
      }
    >
      <ChainFields chain={edit @draft}/>
      <DialogButtons accept="Save" on.cancel={on.close()}/>
    </form>
  </dialog.Dialog>
}

view ChainFields(edit chain: Draft<Details>) {
  <Field label="Name" value={edit @chain.name} required autofocus/>
  <div class="columns" style.--column-width="8rem">
    <label>
      "Lowest mark"
      <select value={edit @chain.scale.lowest}>
        for mark in 0..=1 { <option value={mark}>"{mark}"</option> }
      </select>
    </label>
    <label>
      "Highest mark"
      <select value={edit @chain.scale.highest}>
        for mark in 2..=10 { <option value={mark}>"{mark}"</option> }
      </select>
    </label>
  </div>
}
