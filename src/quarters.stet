// The quarters that counts are gathered for, which analysts open and close.
import calls
import server/backend { Tx, User }
import ../share/quarter { Quarter }
import ./access
import ./state { State }

pub data ListedQuarter { key quarter: Quarter, is_open: Bool }

// The newest quarter comes first.
export query list(user: User, db: State) -> List<ListedQuarter> {
  access.check_analyst(user.role, "see how every chain is getting on")
  db.quarters.all()
    .reversed()
    .map(row => ListedQuarter { quarter: row.key(), is_open: row.value() is :open })
}

export mutation open(edit db: State, edit tx: Tx, quarter: Quarter) {
  access.check_analyst(tx.role, "open a quarter")
  if not quarter.has_begun(tx.now) { fail calls.invalid("{quarter.label()} hasn't begun yet.") }
  match db.quarters.get(quarter) {
    none => db.quarters.insert(quarter, :open)
    some(:open) => fail calls.invalid("{quarter.label()} is already open.")
    some(:closed(_)) => fail calls.invalid("{quarter.label()} is closed, and can't be reopened.")
  }
}
