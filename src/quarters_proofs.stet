// Proves that no quarter is stuck open, by calling the real mutations. Nothing runs it.
import calls { Seen }
import server/backend { Tx, User }
import ../share/quarter { Quarter }
import ./quarters
import ./roles { Role }
import ./state { State }

// Whatever has been saved for an open quarter, an analyst can either remove it, or else close it
// from a screen that's up to date.
pub fn can_be_ended(user: User, edit db: State, edit tx: Tx, quarter: Quarter) -> Bool
    fails nothing {
  proved require user.role >= Role.analyst.rank() and tx.role == user.role
  proved require db.is_open(quarter)
  claim result and not db.is_open(quarter)

  quarters.remove(user, edit db, edit tx, quarter) catch _ {
    shown = quarters.progress(user, db, quarter) catch _ { return false }
    quarters.close(user, edit db, edit tx, quarter, Seen.of(shown.standing)) catch _ {
      return false
    }
  }

  true
}
