// The analysts' list of accounts. For a manager the query is refused, and they get the error page.
import fields
import icons { Icon }
import extra/data_table
import widgets/menus
import ../../src/chains { ListedChain }
import ../../src/people { Person }
import ../../src/roles { Role }
import ./people_dialogs { AssignDialog, InviteDialog }
import ./shell { Shell }
import ../../src/account

data PersonRow { name: Text, email: Text, role: Text, chain: Text }

PersonRow is fields.Fields

fn row_for(person: Person, all_chains: [ListedChain]) -> PersonRow {
  chain = all_chains.first_where(it => person.chain_id == it.id)?.name else ""
  PersonRow { name: person.name, email: person.email, role: person.role.name, chain }
}

view PeopleScreen() at "/people" in Shell {
  live everyone = await Server.people.list()
  live all_chains = await Server.chains.list()
  live me = await Server.account.me()
  live rows = @everyone.map(person => row_for(person, @all_chains))
  live columns = [
    data_table.column("name", "Name", also_shows: ["email"]),
    data_table.column("role", "Role"),
    data_table.column("chain", "Chain"),
    data_table.actions_column("Changes"),
  ]
  live table = data_table.table(@rows, row => row.email, @columns, default_sort: "name")
  var is_inviting = false
  var assigning_id = ""

  <title>"People"</title>
  <header>
    <hgroup>
      <h1>"People"</h1>
      <p>
        "Managers enter their own chain's counts. Analysts compare them, and close each quarter."
      </p>
    </hgroup>
    <button class="primary" on.click={@is_inviting = true}>
      <Icon name={icons.user_plus}/>
      "Invite someone"
    </button>
  </header>
  <data_table.Table table={@table} label="People">
    view cell(row, field) {
      person = @everyone.first_where(it => it.email == row.email) else return
      match field {
        "name" => <div>{person.name} <small>{person.email}</small></div>
        "role" => <Standing person={person}/>
        "chain" => <ChainButton
          person={person}
          chain={row.chain}
          on.click={@assigning_id = person.id}
        />
        else => <PersonMenu person={person} is_admin={@me.role is :admin}/>
      }
    }
  </data_table.Table>
  if @table.page_count > 1 { <data_table.Footer table={@table}/> }

  if @is_inviting {
    <InviteDialog
      all_chains={@all_chains}
      is_admin={@me.role is :admin}
      on.close={@is_inviting = false}
    />
  }
  if @everyone.first_where(it => it.id == @assigning_id) is some(person) {
    <AssignDialog person={person} all_chains={@all_chains} on.close={@assigning_id = ""}/>
  }
}

view Standing(person: Person) {
  <span class="row">
    <span class="role">{person.role.name}</span>
    if person.is_invited { <span class="badge">"Invited"</span> }
    if person.is_disabled { <span class="badge danger">"Disabled"</span> }
  </span>
}

view ChainButton(person: Person, chain: Str, on.click) {
  // A chain can be taken from anyone who has one.
  if (person.role is :manager and not person.is_disabled) or person.chain_id is not none {
    <button class="link" aria-label="Change the chain of {person.name}" on.click={on.click()}>
      if chain.is_empty() { "Choose a chain" } else { <span class="chain-name">{chain}</span> }
    </button>
  }
}

view PersonMenu(person: Person, is_admin: Bool) {
  if not person.may_change { return }
  <menus.Menu class="ghost icon small" aria-label="Change {person.email}">
    view label() { <Icon name={icons.ellipsis}/> }
    for role in Role.all.filter(it => is_admin and it != person.role) key role {
      <menus.MenuItem on.click={await Server.people.set_role(person.id, role)}>
        "Make {role.name}"
      </menus.MenuItem>
    }
    <menus.MenuItem on.click={await Server.people.set_disabled(person.id, not person.is_disabled)}>
      if person.is_disabled { "Enable" } else { "Disable" }
    </menus.MenuItem>
    if person.is_invited {
      <menus.MenuItem on.click={await Server.people.withdraw(person.id)}>
        "Withdraw the invitation"
      </menus.MenuItem>
    }
  </menus.Menu>
}
