// What the server saves, and the rules that every change has to follow. Rows are held in memory,
// and each change is synced to a log on disk before the reply is sent.
import server/members
import server/private_rows
import server/private_rows { Private }
import server/saved_state
import server/store
import ../share/quarter { Quarter }
import ../share/scale { Scale }
import ../share/tally { Tally }
import ./roles { Role }

// A form shows the message that follows each `where`.
pub type UserName = Text
  where not it.is_blank() and it.char_count() <= 100, "Enter a name of up to 100 characters."

pub type ChainName = Text
  where not it.is_blank() and it.char_count() <= 60, "Enter a name of up to 60 characters."

// A retired chain keeps its past counts, but isn't asked for new ones.
pub data Chain { name: ChainName, scale: Scale, is_retired: Bool = false }

pub data Closing { by: Text, at: Moment }
pub type QuarterStatus = open | closed(Closing)

// One save of a chain's counts for a quarter, with no tally if they were withdrawn. A correction
// is a new entry, so the newest has the counts and the rest are their history.
pub data Entry { tally: Tally?, by: Text, at: Moment }

// The quarter, the chain's id, and a version that counts from 1.
pub type EntryKey = (Quarter, Text, Int)

pub type State {
  // By user id. Show these to others, and not email addresses.
  pub names: store.Table<Text, UserName> = store.Table(),
  pub chains: store.Table<Text, Chain> = store.Table(),   // by id
  pub managers: store.Table<Text, Text> = store.Table(),  // each one's chain, by user id
  pub quarters: store.Table<Quarter, QuarterStatus> = store.Table(),

  // Each is owned by its chain. Even a key or a count would show who has reported, so the table is
  // private, and main.stet lets only access.stet use the methods that read it.
  entries: store.Table<EntryKey, Private<Entry>> = store.Table(),
}

pub State is store.Tables

pub fn State.is_open(self, quarter: Quarter) -> Bool { @quarters.get(quarter) is some(:open) }

pub fn State.stored_entry(self, key: EntryKey) -> Private<Entry>? { @entries.get(key) }

pub fn State.save_count(self, quarter: Quarter) -> Int { @entries.count_under(quarter) }

pub fn State.version_count(self, quarter: Quarter, chain_id: Str) -> Int {
  @entries.count_under((quarter, chain_id))
}

// What's saved under a key, whoever may read it. Only a claim can call this.
pub spec fn State.entry_at(self, key: EntryKey) -> Entry? {
  @entries.row(key)?.read(private_rows.read_as(key.1))
}

// How many saves a chain has for a quarter. It's `version_count`, for claims.
pub spec fn State.saves(self, quarter: Quarter, chain_id: Text) -> Int {
  @entries.count_in(:under((quarter, chain_id)))
}

// A chain's counts for a quarter, which are none if it has saved none or withdrawn them.
pub spec fn State.counts(self, quarter: Quarter, chain_id: Text) -> Tally? {
  opaque
  last = try Int.of(@saves(quarter, chain_id))
  @entry_at((quarter, chain_id, last))?.tally
}

// Whether all the counts are as they were, apart from one chain's for one quarter.
pub spec fn State.keeps_other_counts(self, was: State, quarter: Quarter, chain_id: Text) -> Bool {
  every when: Quarter {
    every id: Text {
      if when != quarter or id != chain_id { @counts(when, id) == was.counts(when, id) }
    }
  }
}

// It's the save with the highest number that holds them.
pub proof fn counts_are_the_newest(db: State, quarter: Quarter, chain_id: Text, number: Int) {
  require db.is_valid() and db.entries.row((quarter, chain_id, number)) is not none
  require every later: Int {
    if later > number { db.entries.row((quarter, chain_id, later)) is none }
  }

  claim db.counts(quarter, chain_id) == db.entry_at((quarter, chain_id, number))?.tally
}

// A chain's saves for a quarter are numbered from 1 up to how many there are. So the one with that
// number exists, and is the newest. Each is owned by its chain, so it can be read.
pub spec fn State.is_valid(self) -> Bool {
  opaque
  every key: EntryKey {
    if @entries.row(key) is some(stored) { @is_numbered(key) and stored.owner == key.1 }
  }
}

spec fn State.is_numbered(self, key: EntryKey) -> Bool {
  (quarter, chain_id, number) = key
  last = Int.of(@saves(quarter, chain_id)) else return false
  1 <= number <= last and @entries.row((quarter, chain_id, last)) is not none
}

pub proof fn new_state_is_valid() { claim State {}.is_valid() }

fn State.leaves_no_gap(self, key: EntryKey) -> Bool {
  claim if result { @is_numbered(key) }

  (quarter, chain_id, number) = key
  count = @version_count(quarter, chain_id)
  1 <= number <= count and @entries.has((quarter, chain_id, count))
}

fn State.has_valid_entries(self) -> Bool {
  claim if result { @is_valid() }

  @entries.all().keys().all(key => @leaves_no_gap(key) and @entries.get(key)?.owner == key.1)
}

// These three look inside any chain's entries, so only the rules can call them.
fn State.has_counts(self, quarter: Quarter, chain_id: Str) -> Bool {
  claim result == (@counts(quarter, chain_id) is not none)

  newest = @entries.get((quarter, chain_id, @version_count(quarter, chain_id)))
  newest?.read(private_rows.read_as(chain_id))?.tally is not none
}

fn State.has_any_counts(self, quarter: Quarter) -> Bool {
  claim result == any id: Text {
    @chains.row(id) is not none and @counts(quarter, id) is not none
  }

  @chains.all().keys().any(id => @has_counts(quarter, id))
}

fn State.has_open_counts(self, chain_id: Str) -> Bool {
  claim result == any quarter: Quarter {
    @quarters.row(quarter) is some(:open) and @counts(quarter, chain_id) is not none
  }

  @quarters.all().keys().any(quarter => @is_open(quarter) and @has_counts(quarter, chain_id))
}

// Saves an entry as its chain's newest for the quarter.
pub fn State.add_entry(edit self, quarter: Quarter, chain_id: Str, entry: Entry) {
  claim if (old self).is_valid() { @is_valid() }
  claim @counts(quarter, chain_id) == entry.tally
  claim every key: EntryKey {
    if @entries.row(key) != (old self).entries.row(key) { @entry_at(key) == entry }
  }

  claim @keeps_other_counts(old self, quarter, chain_id)

  spec was = self
  key = (quarter, Text(chain_id), @version_count(quarter, chain_id) + 1)
  @entries.insert(key, Private(chain_id, entry))
  prove @is_numbered(key)
  prove every other: EntryKey {
    if was.is_numbered(other) { @is_numbered(other) }
  } by {
    cases other.0 == quarter and other.1 == chain_id
  }

  prove every other: EntryKey {
    if other != key { @entry_at(other) == was.entry_at(other) }
  }

  prove every when: Quarter {
    every id: Text {
      if when != quarter or id != chain_id { @saves(when, id) == was.saves(when, id) }
    }
  }
}

pub const database = saved_state.Database<State>.new()

// Users sign in with an email address that they've shown is theirs. Their session is in a cookie.
pub const store_options: saved_state.Options = saved_state.Options {
  members: members.Options {
    token_transport: :cookie,
    names: :confirmed_emails,
    top_role: Role.admin.rank(),  // so that an admin who leaves can be removed by another
  },
}

pub State is saved_state.Stored {
  keeps_members = true
  keeps_jobs = true
  staff_role = Role.analyst.rank()  // The lowest rank for an export that takes `Staff`.

  // This runs after every change, and nothing is saved if a rule is broken. Each `proved require`
  // also has `stet prove` show that no mutation can break that rule.
  fn rules(before: State, after: State, edit tx: saved_state.Tx) {
    State { names, chains, managers, quarters, entries } = after
    is_analyst = tx.role >= Role.analyst.rank()

    only_own_name = names.all_changes(before.names, (member_id, _, _) => member_id == tx.user_id)
    tx.guard_rule("only an analyst can set someone else's name", only_own_name or is_analyst)

    chains_by_analyst = chains.all_changes(before.chains, (_, _, _) => is_analyst)
    kept_chains = tx.keeps_rule("only an analyst sets up a chain", chains_by_analyst)
    proved require kept_chains

    managers_by_analyst = managers.all_changes(before.managers, (_, _, _) => is_analyst)
    kept_managers = tx.keeps_rule("only an analyst says who manages a chain", managers_by_analyst)
    proved require kept_managers

    quarters_by_analyst = quarters.all_changes(before.quarters, (_, _, _) => is_analyst)
    kept_quarters = tx.keeps_rule("only an analyst opens or closes a quarter", quarters_by_analyst)
    proved require kept_quarters

    stays_closed = quarters.all_old_rows(before.quarters, status => status is :open)
    kept_closed = tx.keeps_rule("a closed quarter stays closed", stays_closed)
    proved require kept_closed

    has_begun = quarters.all_changes(before.quarters, (quarter, old_status, _) => {
      old_status is not none or quarter.has_begun(tx.now)
    })

    kept_begun = tx.keeps_rule("a quarter isn't opened before it begins", has_begun)
    proved require kept_begun

    closes_with_counts = quarters.all_changes(before.quarters, (quarter, _, status) => {
      status is not some(:closed(_)) or after.has_any_counts(quarter)
    })

    kept_counted = tx.keeps_rule("a quarter isn't closed with no counts", closes_with_counts)
    proved require kept_counted

    scale_is_free = chains.all_changes(before.chains, (id, old_chain, chain) => {
      (some(was), some(now)) = (old_chain, chain) else return true
      was.scale == now.scale or not after.has_open_counts(id)
    })

    kept_scale =
      tx.keeps_rule("a scale doesn't change under an open quarter's counts", scale_is_free)
    proved require kept_scale

    by_own_manager = entries.all_changes(before.entries, ((_, chain_id, _), _, _) => {
      not is_analyst and before.managers.get(tx.user_id) == chain_id
    })

    kept_own = tx.keeps_rule("only a chain's own manager changes its counts", by_own_manager)
    proved require kept_own

    while_open = entries.all_changes(before.entries, ((quarter, _, _), _, _) => {
      before.quarters.get(quarter) is some(:open)
    })

    kept_open = tx.keeps_rule("counts change only while their quarter is open", while_open)
    proved require kept_open

    not_retired = entries.all_changes(before.entries, ((_, chain_id, _), _, _) => {
      before.chains.get(chain_id)?.is_retired != true
    })

    kept_retired = tx.keeps_rule("a retired chain's counts don't change", not_retired)
    proved require kept_retired

    none_rewritten = entries.all_old_rows(before.entries, _ => false)
    kept_history = tx.keeps_rule("every save of counts is kept", none_rewritten)
    proved require kept_history

    well_made = entries.all_changes(before.entries, ((_, chain_id, _), _, stored) => {
      entry = stored?.read(private_rows.read_as(chain_id)) else return false
      is_on_scale = entry.tally is none or entry.tally?.scale == chains.get(chain_id)?.scale
      is_on_scale and entry.by == tx.user_id
    })

    kept_well_made =
      tx.keeps_rule("counts are saved on their chain's scale, in the saver's name", well_made)
    proved require kept_well_made
  }

  // These hold for all the rows, so a release also tests them on the rows that it starts with.
  fn invariants(before: State, after: State, edit checks: saved_state.Checks) {
    State { chains, managers, quarters, entries, .. } = after

    chains_stay = chains.all_changes(before.chains, (_, _, chain) => chain is not none)
    kept_chains_stay = checks.keeps_rule("a chain is never removed", chains_stay)
    proved require kept_chains_stay

    chain_exists = managers.all_new_values(before.managers, id => id, id => chains.has(id))
    kept_chain_exists = checks.keeps_rule("a manager's chain exists", chain_exists)
    proved require kept_chain_exists

    none_orphaned = quarters.all_changes(before.quarters, (quarter, _, status) => {
      status is not none or entries.count_under(quarter) == 0
    })

    kept_none_orphaned = checks.keeps_rule("a quarter that has counts isn't removed", none_orphaned)
    proved require kept_none_orphaned

    no_gaps = entries.all_changes(before.entries, (key, _, _) => after.leaves_no_gap(key))
    kept_no_gaps = checks.keeps_rule("saves are numbered from 1, with no gaps", no_gaps)
    proved require kept_no_gaps

    // A start has an empty `before`, and its proof needs a walk of all the rows.
    starts_valid = before.entries.size() > 0 or after.has_valid_entries()
    checks.guard_rule("the saves so far have no gaps, and are their chains' own", starts_valid)
    proved require if before.is_valid() and starts_valid and checks.have_passed() {
      after.is_valid()
    }
  }
}
