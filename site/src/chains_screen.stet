// The analysts' list of chains.
import fields
import icons { Icon }
import extra/data_table
import ../../src/chains { ListedChain }
import ./chain_dialogs { EditChainDialog, NewChainDialog }
import ./shell { Shell }

data ChainRow { id: Text, name: Text, scale: Text, managers: Text, is_retired: Bool }

ChainRow is fields.Fields

fn row_for(chain: ListedChain) -> ChainRow {
  ChainRow {
    id: chain.id,
    name: chain.name,
    scale: chain.details.scale.label(),
    managers: chain.managers.join(", "),
    is_retired: chain.details.is_retired,
  }
}

view ChainsScreen() at "/chains" in Shell {
  live listed = await Server.chains.list()
  live rows = @listed.map(row_for)
  live columns = [
    data_table.column("name", "Chain"),
    data_table.column("scale", "Scale"),
    data_table.column("managers", "Managers"),
    data_table.actions_column("Changes"),
  ]
  live table = data_table.table(@rows, row => row.id, @columns)
  var is_adding = false
  var editing_id = ""

  <title>"Chains"</title>
  <header>
    <hgroup>
      <h1>"Chains"</h1>
      <p>"Each chain asks its guests for a mark on a scale of its own."</p>
    </hgroup>
    <button class="primary" on.click={@is_adding = true}>
      <Icon name={icons.plus}/>
      "Add a chain"
    </button>
  </header>
  <data_table.Table table={@table} label="Chains" empty="There are no chains yet.">
    view cell(row, field) {
      <ChainCell row={row} field={field} on.edit={@editing_id = row.id}/>
    }
  </data_table.Table>
  if @table.page_count > 1 { <data_table.Footer table={@table}/> }

  if @is_adding { <NewChainDialog on.close={@is_adding = false}/> }
  if @listed.first_where(it => it.id == @editing_id) is some(chain) {
    <EditChainDialog chain={chain} on.close={@editing_id = ""}/>
  }
}

view ChainCell(row: ChainRow, field: Str, on.edit) {
  match field {
    "name" => <span class="row">
      <span class="chain-name">{row.name}</span>
      if row.is_retired { <span class="badge">"Retired"</span> }
    </span>
    "scale" => <span class="scale">{row.scale}</span>
    "managers" if row.managers.is_empty() => <a href="/people">"Invite or assign one"</a>
    "managers" => <span class="managers">{row.managers}</span>
    else => <button class="ghost icon small" aria-label="Edit {row.name}" on.click={on.edit()}>
      <Icon name={icons.pencil}/>
    </button>
  }
}
