// The group's chains and their scales, which analysts set up.
import calls
import calls { Edit }
import server/backend { Tx, User }
import ../share/quarter { Quarter }
import ../share/scale { Scale }
import ./access
import ./account
import ./chain_names
import ./counts
import ./state { Chain, ChainName, State }

// What the form that adds or edits a chain has in it.
pub data Details { typed_name: ChainName, scale: Scale, is_retired: Bool = false }

pub data ListedChain { key id: Text, name: Text, details: Details, managers: List<Text> }

fn Details.new(chain: Chain) -> Details {
  Details { typed_name: chain.typed_name, scale: chain.scale, is_retired: chain.is_retired }
}

fn Details.to_chain(self) -> Chain {
  Chain { typed_name: @typed_name, scale: @scale, is_retired: @is_retired }
}

export query list(user: User, db: State) -> List<ListedChain> {
  access.check_analyst(user.role, "see the list of chains")
  db.chains_by_name().map(((id, chain)) => ListedChain {
    id,
    name: chain.shown_name(),
    details: Details(chain),
    managers: manager_names(db, id),
  })
}

pub fn manager_names(db: State, chain_id: Str) -> List<Text> {
  theirs = db.managers.all().keys().filter(id => db.managers.get(id) == chain_id)
  theirs.map(id => account.name_of(db, id))
}

// Returns the new chain's id.
export mutation add(edit db: State, edit tx: Tx, details: Details) -> Text {
  access.check_analyst(tx.role, "add a chain")
  id = tx.new_id()
  check_name(db, id, details.typed_name)
  db.chains.insert(id, details.to_chain())
  id
}

export mutation update(
  user: User,
  edit db: State,
  edit tx: Tx,
  id: Text,
  change: Edit<Details>,
) -> Details {
  access.check_analyst(tx.role, "change a chain")
  saved = db.chains.get(id) else fail calls.not_found("There's no such chain.")
  details = change.over(Details(saved))
  if details.typed_name != saved.typed_name { check_name(db, id, details.typed_name) }
  if details.scale != saved.scale { check_scale_is_free(db, user, id) }
  db.chains.put(id, details.to_chain())
  details
}

// Closed quarters keep the scale that they were counted on. In an open one, a new scale would leave
// the manager with counts that they couldn't correct.
fn check_scale_is_free(db: State, user: User, id: Str) {
  claim if succeeds {
    every quarter: Quarter {
      if db.quarters.row(quarter) is some(:open) { db.counts(quarter, id) is none }
    }
  }

  access.check_analyst(user.role, "change a scale")  // Anyone else might not be shown the counts.
  quarters = db.quarters.all().keys()
  for done, quarter in quarters {
    invariant every earlier in quarters[..done] {
      not db.is_open(earlier) or db.counts(earlier, id) is none
    }

    if db.is_open(quarter) and counts.newest(db, user, quarter, id)?.tally is not none {
      fail calls.invalid(
        "This chain has counts in {quarter.label()}. Its scale can change once that's closed, or they're withdrawn."
      )
    }
  }
}

fn check_name(db: State, id: Str, typed_name: Str) {
  wanted = chain_names.unique_key(typed_name)
  if wanted.is_empty() {
    fail calls.invalid("Enter a name of up to 60 characters.", field: "typed_name")
  }

  for row in db.chains.all() {
    if row.key() != id and chain_names.unique_key(row.value().typed_name) == wanted {
      fail calls.invalid("Another chain has that name.", field: "typed_name")
    }
  }
}
