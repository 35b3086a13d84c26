// What the server saves, and the rules that every change has to follow. Rows are held in memory,
// and each change is synced to a log on disk before the reply is sent.
part saves

import server/members
import server/private_rows
import server/private_rows { Private }
import server/saved_state
import server/store
import ../share/quarter { Quarter }
import ../share/scale { Scale }
import ../share/tally { Tally }
import ./chain_names
import ./roles { Role }

// A form shows the message that follows each `where`.
pub type UserName = Text
  where not it.is_blank() and it.char_count() <= 100, "Enter a name of up to 100 characters."

pub type ChainName = Text
  where not it.is_blank() and it.char_count() <= 60, "Enter a name of up to 60 characters."

// A retired chain keeps its past counts, but isn't asked for new ones. chain_names.stet makes the
// other forms of its name.
pub data Chain { typed_name: ChainName, scale: Scale, is_retired: Bool = false }

// Data that's already on disk has this field under its first name.
pub Chain is store.Row { typed_name as "name" }

pub fn Chain.shown_name(self) -> Text { chain_names.shown(@typed_name) }

pub data Closing { by: Text, at: Moment }
pub type QuarterStatus = open | closed(Closing)

// One save of a chain's counts for a quarter, with no tally if they were withdrawn. A correction
// is a new save, so the newest has the counts and the rest are their history.
pub data Save { tally: Tally?, by: Text, at: Moment }

// The quarter, the chain's id, and the save's number, which counts from 1.
pub type SaveKey = (Quarter, Text, Int)

pub type State {
  // By user id. Show these to others, and not email addresses.
  pub names: store.Table<Text, UserName> = store.Table(),
  pub chains: store.Table<Text, Chain> = store.Table(),   // by id
  pub managers: store.Table<Text, Text> = store.Table(),  // each one's chain, by user id
  pub quarters: store.Table<Quarter, QuarterStatus> = store.Table(),

  // Each is owned by its chain. Even a key or a count would show who has reported, so the table is
  // private. saves.stet has its methods.
  saves: store.Table<SaveKey, Private<Save>> = store.Table(),
}

// Data that's already on disk has this table under its first name.
pub State is store.Tables { saves as "entries" }

pub fn State.is_open(self, quarter: Quarter) -> Bool { @quarters.get(quarter) is some(:open) }

// Every chain and its id, in the order that the page, downloads and mail list them.
pub fn State.chains_by_name(self) -> List<(Text, Chain)> {
  claim every id: Text {
    if @chains.row(id) is not none {
      any listed in result { listed.0 == id }
    }
  }

  claim every listed in result { @chains.row(listed.0) == listed.1 }

  // Each key is made once, and not for every comparison.
  keyed =
    @chains.all().map(row => (row.key(), row.value(), chain_names.sort_key(row.value().typed_name)))
  sorted = keyed.sorted_by(it => it.2[..])
  prove every it in sorted { @chains.row(it.0) == it.1 }
  prove every id: Text {
    if @chains.row(id) is not none {
      any it in sorted { it.0 == id }
    }
  }

  sorted.map(it => (it.0, it.1))
}

pub const database = saved_state.Database<State>.new()

// Users sign in with an email address that they've shown is theirs. Their session is in a cookie.
pub const store_options: saved_state.Options = saved_state.Options {
  members: members.Options {
    token_transport: :cookie,
    names: :confirmed_emails,
    top_role: Role.admin.rank(),  // so that an admin who leaves can be removed by another
  },
}

pub State is saved_state.Stored {
  keeps_members = true
  keeps_jobs = true
  staff_role = Role.analyst.rank()  // The lowest rank for an export that takes `Staff`.

  // This runs after every change, and nothing is saved if a rule is broken. Each `proved require`
  // also has `stet prove` show that no mutation can break that rule.
  fn rules(before: State, after: State, edit tx: saved_state.Tx) {
    State { names, chains, managers, quarters, saves } = after
    is_analyst = tx.role >= Role.analyst.rank()

    only_own_name = names.all_changes(before.names, (member_id, _, _) => member_id == tx.user_id)
    tx.guard_rule("only an analyst can set someone else's name", only_own_name or is_analyst)

    chains_by_analyst = chains.all_changes(before.chains, (_, _, _) => is_analyst)
    kept_chains = tx.keeps_rule("only an analyst sets up a chain", chains_by_analyst)
    proved require kept_chains

    managers_by_analyst = managers.all_changes(before.managers, (_, _, _) => is_analyst)
    kept_managers = tx.keeps_rule("only an analyst says who manages a chain", managers_by_analyst)
    proved require kept_managers

    quarters_by_analyst = quarters.all_changes(before.quarters, (_, _, _) => is_analyst)
    kept_quarters = tx.keeps_rule("only an analyst opens or closes a quarter", quarters_by_analyst)
    proved require kept_quarters

    stays_closed = quarters.all_old_rows(before.quarters, status => status is :open)
    kept_closed = tx.keeps_rule("a closed quarter stays closed", stays_closed)
    proved require kept_closed

    has_begun = quarters.all_changes(before.quarters, (quarter, old_status, _) => {
      old_status is not none or quarter.has_begun(tx.now)
    })

    kept_begun = tx.keeps_rule("a quarter isn't opened before it begins", has_begun)
    proved require kept_begun

    closes_with_saves = quarters.all_changes(before.quarters, (quarter, _, status) => {
      status is not some(:closed(_)) or saves.count_under(quarter) > 0
    })

    kept_saved = tx.keeps_rule("a quarter isn't closed with no saves", closes_with_saves)
    proved require kept_saved

    closing_is_true = quarters.all_changes(before.quarters, (_, _, status) => {
      some(:closed(closing)) = status else return true
      closing.by == tx.user_id and closing.at == tx.now
    })

    kept_closing = tx.keeps_rule("a closing says who made it, and when", closing_is_true)
    proved require kept_closing

    scale_is_free = chains.all_changes(before.chains, (id, old_chain, chain) => {
      (some(was), some(now)) = (old_chain, chain) else return true
      was.scale == now.scale or not after.has_open_counts(id)
    })

    kept_scale =
      tx.keeps_rule("a scale doesn't change under an open quarter's counts", scale_is_free)
    proved require kept_scale

    by_own_manager = saves.all_changes(before.saves, ((_, chain_id, _), _, _) => {
      not is_analyst and before.managers.get(tx.user_id) == chain_id
    })

    kept_own = tx.keeps_rule("only a chain's own manager changes its counts", by_own_manager)
    proved require kept_own

    while_open = saves.all_changes(before.saves, ((quarter, _, _), _, _) => {
      before.quarters.get(quarter) is some(:open)
    })

    kept_open = tx.keeps_rule("counts change only while their quarter is open", while_open)
    proved require kept_open

    not_retired = saves.all_changes(before.saves, ((_, chain_id, _), _, _) => {
      before.chains.get(chain_id)?.is_retired != true
    })

    kept_retired = tx.keeps_rule("a retired chain's counts don't change", not_retired)
    proved require kept_retired

    none_rewritten = saves.all_old_rows(before.saves, _ => false)
    kept_history = tx.keeps_rule("every save of counts is kept", none_rewritten)
    proved require kept_history

    well_made = saves.all_changes(before.saves, ((_, chain_id, _), _, stored) => {
      save = stored?.read(private_rows.read_as(chain_id)) else return false
      is_on_scale = save.tally is none or save.tally?.scale == chains.get(chain_id)?.scale
      is_on_scale and save.by == tx.user_id
    })

    kept_well_made =
      tx.keeps_rule("counts are saved on their chain's scale, in the saver's name", well_made)
    proved require kept_well_made

    is_dated = saves.all_changes(before.saves, ((_, chain_id, _), _, stored) => {
      stored?.read(private_rows.read_as(chain_id))?.at == tx.now
    })

    kept_dated = tx.keeps_rule("a save says when it was made", is_dated)
    proved require kept_dated

    // This isn't among the invariants, since histories from before the limit may be over it.
    within_limit =
      saves.all_changes(before.saves, (key, _, _) => { after.is_within_limit(key, tx.now) })

    kept_limit =
      tx.keeps_rule("a quarter gets at most 100 saves an hour from a chain", within_limit)
    proved require kept_limit
  }

  // These hold for all the rows, so a release also tests them on the rows that it starts with.
  fn invariants(before: State, after: State, edit checks: saved_state.Checks) {
    State { chains, managers, quarters, saves, .. } = after

    chains_stay = chains.all_changes(before.chains, (_, _, chain) => chain is not none)
    kept_chains_stay = checks.keeps_rule("a chain is never removed", chains_stay)
    proved require kept_chains_stay

    chain_exists = managers.all_new_values(before.managers, id => id, id => chains.has(id))
    kept_chain_exists = checks.keeps_rule("a manager's chain exists", chain_exists)
    proved require kept_chain_exists

    none_orphaned = quarters.all_changes(before.quarters, (quarter, _, status) => {
      status is not none or saves.count_under(quarter) == 0
    })

    kept_none_orphaned = checks.keeps_rule("a quarter that has saves isn't removed", none_orphaned)
    proved require kept_none_orphaned

    no_gaps = saves.all_changes(before.saves, (key, _, _) => after.leaves_no_gap(key))
    kept_no_gaps = checks.keeps_rule("saves are numbered from 1, with no gaps", no_gaps)
    proved require kept_no_gaps

    // A start has an empty `before`, and its proof needs a walk of all the rows.
    starts_valid = before.saves.size() > 0 or after.has_valid_saves()
    checks.guard_rule("the saves so far have no gaps, and are their chains' own", starts_valid)
    proved require if before.is_valid() and starts_valid and checks.have_passed() {
      after.is_valid()
    }
  }
}
