// The saves of counts: the only ways to read and add one, and the words that claims use for them.
part of state

// ## Reading and adding
// These don't ask who is reading, so main.stet lets a route read only through access.stet.

pub fn State.stored_entry(self, key: EntryKey) -> Private<Entry>? { @entries.get(key) }

pub fn State.save_count(self, quarter: Quarter) -> Int { @entries.count_under(quarter) }

pub fn State.version_count(self, quarter: Quarter, chain_id: Str) -> Int {
  @entries.count_under((quarter, chain_id))
}

// Saves an entry as its chain's newest for the quarter.
pub fn State.add_entry(edit self, quarter: Quarter, chain_id: Str, entry: Entry) {
  claim if (old self).is_valid() { @is_valid() }
  claim @counts(quarter, chain_id) == entry.tally
  claim every key: EntryKey {
    if @entries.row(key) != (old self).entries.row(key) { @entry_at(key) == entry }
  }

  claim @keeps_other_counts(old self, quarter, chain_id)

  spec was = self
  key = (quarter, Text(chain_id), @version_count(quarter, chain_id) + 1)
  @entries.insert(key, Private(chain_id, entry))
  prove @is_numbered(key)
  prove every other: EntryKey {
    if was.is_numbered(other) { @is_numbered(other) }
  } by {
    cases other.0 == quarter and other.1 == chain_id
  }

  prove every other: EntryKey {
    if other != key { @entry_at(other) == was.entry_at(other) }
  }

  prove every when: Quarter {
    every id: Text {
      if when != quarter or id != chain_id { @saves(when, id) == was.saves(when, id) }
    }
  }
}

// ## For claims

// What's saved under a key, whoever may read it.
pub spec fn State.entry_at(self, key: EntryKey) -> Entry? {
  @entries.row(key)?.read(private_rows.read_as(key.1))
}

// How many saves a chain has for a quarter. It's `version_count`, for claims.
pub spec fn State.saves(self, quarter: Quarter, chain_id: Text) -> Int {
  @entries.count_in(:under((quarter, chain_id)))
}

// A chain's counts for a quarter, which are none if it has saved none or withdrawn them.
pub spec fn State.counts(self, quarter: Quarter, chain_id: Text) -> Tally? {
  opaque
  last = try Int.of(@saves(quarter, chain_id))
  @entry_at((quarter, chain_id, last))?.tally
}

// It's the save with the highest number that holds them.
pub proof fn counts_are_the_newest(db: State, quarter: Quarter, chain_id: Text, number: Int) {
  require db.is_valid() and db.entries.row((quarter, chain_id, number)) is not none
  require every later: Int {
    if later > number { db.entries.row((quarter, chain_id, later)) is none }
  }

  claim db.counts(quarter, chain_id) == db.entry_at((quarter, chain_id, number))?.tally
}

// Whether there's such a save, and it's at least 60 minutes old.
pub spec fn State.is_hour_old(self, key: EntryKey, now: Moment) -> Bool {
  @entry_at(key) is some(entry) and now - entry.at >= 60m
}

// Whether the limit allows a save with this key: it has fewer than 100 before it, or one of those
// 100 no longer counts.
pub spec fn State.has_room_for(self, key: EntryKey, now: Moment) -> Bool {
  key.2 <= 100 or any number in key.2 - 100..key.2 { @is_hour_old((key.0, key.1, number), now) }
}

// So 101 saves or more are never made within 60 minutes, unless the clock is set back among them.
pub proof fn no_hour_has_more(
  db: State,
  first: EntryKey,
  last: EntryKey,
  from: Moment,
  to: Moment,
) {
  require first.0 == last.0 and first.1 == last.1 and 1 <= first.2 <= last.2 - 100
  require every number in first.2..last.2 {
    db.entry_at((last.0, last.1, number)) is some(entry) and entry.at >= from
  }

  require db.has_room_for(last, to)
  claim to - from >= 60m
}

// Whether all the counts are as they were, apart from one chain's for one quarter.
pub spec fn State.keeps_other_counts(self, was: State, quarter: Quarter, chain_id: Text) -> Bool {
  every when: Quarter {
    every id: Text {
      if when != quarter or id != chain_id { @counts(when, id) == was.counts(when, id) }
    }
  }
}

// A chain's saves for a quarter are numbered from 1 up to how many there are. So the one with that
// number exists, and is the newest. Each is owned by its chain, so it can be read.
pub spec fn State.is_valid(self) -> Bool {
  opaque
  every key: EntryKey {
    if @entries.row(key) is some(stored) { @is_numbered(key) and stored.owner == key.1 }
  }
}

spec fn State.is_numbered(self, key: EntryKey) -> Bool {
  (quarter, chain_id, number) = key
  last = Int.of(@saves(quarter, chain_id)) else return false
  1 <= number <= last and @entries.row((quarter, chain_id, last)) is not none
}

pub proof fn new_state_is_valid() { claim State {}.is_valid() }

// ## For the rules

fn State.leaves_no_gap(self, key: EntryKey) -> Bool {
  claim if result { @is_numbered(key) }

  (quarter, chain_id, number) = key
  count = @version_count(quarter, chain_id)
  1 <= number <= count and @entries.has((quarter, chain_id, count))
}

fn State.has_valid_entries(self) -> Bool {
  claim if result { @is_valid() }

  @entries.all().keys().all(key => @leaves_no_gap(key) and @entries.get(key)?.owner == key.1)
}

// These three look inside any chain's entries, so only the rules can call them.
fn State.is_within_limit(self, key: EntryKey, now: Moment) -> Bool {
  claim result == @has_room_for(key, now)

  (quarter, chain_id, number) = key
  if number <= 100 { return true }
  for earlier in number - 100..number {
    at = @entries.get((quarter, chain_id, earlier))?.read(private_rows.read_as(chain_id))?.at
    if at is some(saved) and now - saved >= 60m { return true }
  }

  false
}

fn State.has_counts(self, quarter: Quarter, chain_id: Str) -> Bool {
  claim result == (@counts(quarter, chain_id) is not none)

  newest = @entries.get((quarter, chain_id, @version_count(quarter, chain_id)))
  newest?.read(private_rows.read_as(chain_id))?.tally is not none
}

fn State.has_open_counts(self, chain_id: Str) -> Bool {
  claim result == any quarter: Quarter {
    @quarters.row(quarter) is some(:open) and @counts(quarter, chain_id) is not none
  }

  @quarters.all().keys().any(quarter => @is_open(quarter) and @has_counts(quarter, chain_id))
}
