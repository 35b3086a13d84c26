// The group's chains and their scales, which analysts set up.
import calls
import unicode
import server/backend { Tx, User }
import ../share/scale { Scale }
import ./access
import ./account
import ./state { Chain, ChainName, State }

pub data Details { name: ChainName, scale: Scale, is_retired: Bool = false }
pub data ListedChain { key id: Text, details: Details, managers: List<Text> }

fn Details.new(chain: Chain) -> Details {
  Details { name: chain.name, scale: chain.scale, is_retired: chain.is_retired }
}

fn Details.to_chain(self) -> Chain {
  Chain { name: @name, scale: @scale, is_retired: @is_retired }
}

export query list(user: User, db: State) -> List<ListedChain> {
  access.check_analyst(user.role, "see the list of chains")
  by_name(db)
}

pub fn by_name(db: State) -> List<ListedChain> {
  all = db.chains.all().map(row => ListedChain {
    id: row.key(),
    details: Details(row.value()),
    managers: manager_names(db, row.key()),
  })

  all.sorted_by(listed => unicode.name_key(listed.details.name))
}

fn manager_names(db: State, chain_id: Str) -> List<Text> {
  theirs = db.managers.all().keys().filter(id => db.managers.get(id) == chain_id)
  theirs.map(id => account.name_of(db, id))
}

// Returns the new chain's id.
export mutation add(edit db: State, edit tx: Tx, details: Details) -> Text {
  access.check_analyst(tx.role, "add a chain")
  id = tx.new_id()
  check_name_is_free(db, id, details.name)
  db.chains.insert(id, details.to_chain())
  id
}

fn check_name_is_free(db: State, id: Str, name: Str) {
  for row in db.chains.all() {
    if row.key() != id and unicode.name_key(row.value().name) == unicode.name_key(name) {
      fail calls.invalid("Another chain has that name.", field: "name")
    }
  }
}
