// The quarters that counts are gathered for, which analysts open and close.
import calls
import calls { Seen }
import server/backend { Tx, User }
import ../share/quarter { Quarter }
import ./access
import ./account
import ./chains
import ./counts
import ./counts { ListedSave }
import ./mail_settings
import ./results_mail
import ./state { Closing, QuarterStatus, State }

pub data ChainProgress {
  key id: Text,
  name: Text,
  managers: List<Text>,
  newest: ListedSave?,  // none if the chain has no saves for the quarter
  has_reported: Bool,   // whether it has counts, which it doesn't after a withdrawal
}

pub data Closed { by: Text, at: Moment }

// All that an analyst goes by in closing a quarter. The count goes up whenever any chain's counts
// change, and `missing` names the chains that are still to report, as the warning lists them.
pub data Standing { quarter_save_count: Int, missing: Text }

pub data Progress {
  closed: Closed?,
  chains: List<ChainProgress>,
  standing: Standing,
  can_mail: Bool,  // whether closing it emails the managers
}

pub data ListedQuarter { key quarter: Quarter, is_open: Bool, reported: Int, expected: Int }

// The newest quarter comes first.
export query list(user: User, db: State) -> List<ListedQuarter> {
  access.check_analyst(user.role, "see how every chain is getting on")
  db.quarters.all().reversed().keys().map(quarter => {
    expected = chains_in(db, user, quarter)
    reported = expected.count(chain => chain.has_reported)
    ListedQuarter { quarter, is_open: db.is_open(quarter), reported, expected: expected.size }
  })
}

export query progress(user: User, db: State, quarter: Quarter) -> Progress {
  access.check_analyst(user.role, "see how every chain is getting on")
  closed: Closed? = match status_of(db, quarter) {
    :open => none
    :closed(closing) => Closed { by: account.name_of(db, closing.by), at: closing.at }
  }

  Progress {
    closed,
    chains: chains_in(db, user, quarter),
    standing: standing(db, user, quarter),
    can_mail: mail_settings.can_send(),
  }
}

fn standing(db: State, user: User, quarter: Quarter) -> Standing {
  missing = chains_in(db, user, quarter).filter(chain => not chain.has_reported)
  Standing {
    quarter_save_count: access.quarter_save_count(db, user, quarter),
    missing: missing.map(chain => chain.name).join(", "),
  }
}

// The chains that have counts in a quarter, and while it's open, those that are still to give them.
fn chains_in(db: State, user: User, quarter: Quarter) -> List<ChainProgress> {
  claim every chain in result {
    db.chains.row(chain.id) is not none
      and (chain.newest?.tally is none or chain.newest?.tally == db.counts(quarter, chain.id))
  }

  db.chains_by_name().filter_map(((id, chain)) => {
    newest = counts.newest(db, user, quarter, id)
    has_reported = newest?.tally is not none
    is_awaited = db.is_open(quarter) and not chain.is_retired
    if not has_reported and not is_awaited { return none }
    managers = chains.manager_names(db, id)
    ChainProgress { id, name: chain.shown_name(), managers, newest, has_reported }
  })
}

fn status_of(db: State, quarter: Quarter) -> QuarterStatus {
  db.quarters.get(quarter) else fail calls.not_found("{quarter.label()} hasn't been opened.")
}

export mutation open(edit db: State, edit tx: Tx, quarter: Quarter) {
  access.check_analyst(tx.role, "open a quarter")
  if not quarter.has_begun(tx.now) { fail calls.invalid("{quarter.label()} hasn't begun yet.") }
  match db.quarters.get(quarter) {
    none => db.quarters.insert(quarter, :open)
    some(:open) => fail calls.invalid("{quarter.label()} is already open.")
    some(:closed(_)) => fail calls.invalid("{quarter.label()} is closed, and can't be reopened.")
  }
}

// Closing is final, so it's refused unless the quarter stands as the analyst saw it.
export mutation close(
  user: User,
  edit db: State,
  edit tx: Tx,
  quarter: Quarter,
  seen: Seen<Standing>,
) {
  access.check_analyst(tx.role, "close a quarter")
  check_is_open(db, quarter)
  seen.check_unchanged(
    standing(db, user, quarter),
    message: "The chains or their counts have just changed. Look them over before you close the quarter.",
  )

  // Withdrawn counts are enough, since their history keeps the quarter from being removed.
  if access.quarter_save_count(db, user, quarter) == 0 {
    fail calls.invalid("No chain has entered its counts yet.")
  }

  reported = chains_in(db, user, quarter).filter(chain => chain.has_reported)
  db.quarters.put(quarter, :closed(Closing { by: tx.user_id, at: tx.now }))
  results_mail.queue(db, edit tx, quarter, Set.of(reported.map(chain => chain.id)))
}

// For a quarter that was opened by mistake.
export mutation remove(user: User, edit db: State, edit tx: Tx, quarter: Quarter) {
  access.check_analyst(tx.role, "remove a quarter")
  check_is_open(db, quarter)
  if access.quarter_save_count(db, user, quarter) > 0 {
    fail calls.invalid("Counts have been saved for {quarter.label()}, so it can't be removed.")
  }

  db.quarters.remove(quarter)
}

fn check_is_open(db: State, quarter: Quarter) {
  if status_of(db, quarter) is :closed(_) {
    fail calls.invalid("{quarter.label()} has already been closed.")
  }
}
