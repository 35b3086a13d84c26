// The saves of counts: the only ways to read and add one, and the words that claims use for them.
part of state

// ## Reading and adding
// These don't ask who is reading, so main.stet lets a route read only through access.stet.

pub fn State.stored_save(self, key: SaveKey) -> Private<Save>? { @saves.get(key) }

// How many saves a quarter has, from all the chains together.
pub fn State.quarter_save_count(self, quarter: Quarter) -> Int { @saves.count_under(quarter) }

// How many saves one chain has for a quarter, which is also the number of its newest.
pub fn State.chain_save_count(self, quarter: Quarter, chain_id: Str) -> Int {
  @saves.count_under((quarter, chain_id))
}

// The save becomes its chain's newest for the quarter.
pub fn State.add_save(edit self, quarter: Quarter, chain_id: Str, save: Save) {
  claim if (old self).is_valid() { @is_valid() }
  claim @counts(quarter, chain_id) == save.tally
  claim every key: SaveKey {
    if @saves.row(key) != (old self).saves.row(key) { @save_at(key) == save }
  }

  claim @keeps_other_counts(old self, quarter, chain_id)

  spec was = self
  key = (quarter, Text(chain_id), @chain_save_count(quarter, chain_id) + 1)
  @saves.insert(key, Private(chain_id, save))
  prove @is_numbered(key)
  prove every other: SaveKey {
    if was.is_numbered(other) { @is_numbered(other) }
  } by {
    cases other.0 == quarter and other.1 == chain_id
  }

  prove every other: SaveKey {
    if other != key { @save_at(other) == was.save_at(other) }
  }

  prove every when: Quarter {
    every id: Text {
      if when != quarter or id != chain_id {
        @spec_chain_save_count(when, id) == was.spec_chain_save_count(when, id)
      }
    }
  }
}

// ## For claims

// What's saved under a key, whoever may read it.
pub spec fn State.save_at(self, key: SaveKey) -> Save? {
  @saves.row(key)?.read(private_rows.read_as(key.1))
}

// What `chain_save_count` has to be.
pub spec fn State.spec_chain_save_count(self, quarter: Quarter, chain_id: Text) -> Int {
  @saves.count_in(:under((quarter, chain_id)))
}

// A chain's counts for a quarter, which are none if it has saved none or withdrawn them.
pub spec fn State.counts(self, quarter: Quarter, chain_id: Text) -> Tally? {
  opaque
  last = try Int.of(@spec_chain_save_count(quarter, chain_id))
  @save_at((quarter, chain_id, last))?.tally
}

// It's the save with the highest number that holds them.
pub proof fn counts_are_the_newest(db: State, quarter: Quarter, chain_id: Text, number: Int) {
  require db.is_valid() and db.saves.row((quarter, chain_id, number)) is not none
  require every later: Int {
    if later > number { db.saves.row((quarter, chain_id, later)) is none }
  }

  claim db.counts(quarter, chain_id) == db.save_at((quarter, chain_id, number))?.tally
}

// Whether there's such a save, and it's at least 60 minutes old.
pub spec fn State.is_hour_old(self, key: SaveKey, now: Moment) -> Bool {
  @save_at(key) is some(save) and now - save.at >= 60m
}

// Whether the limit allows a save with this key: it has fewer than 100 before it, or one of those
// 100 no longer counts.
pub spec fn State.has_room_for(self, key: SaveKey, now: Moment) -> Bool {
  key.2 <= 100 or any number in key.2 - 100..key.2 { @is_hour_old((key.0, key.1, number), now) }
}

// So 101 saves or more are never made within 60 minutes, unless the clock is set back among them.
pub proof fn no_hour_has_more(db: State, first: SaveKey, last: SaveKey, from: Moment, to: Moment) {
  require first.0 == last.0 and first.1 == last.1 and 1 <= first.2 <= last.2 - 100
  require every number in first.2..last.2 {
    db.save_at((last.0, last.1, number)) is some(save) and save.at >= from
  }

  require db.has_room_for(last, to)
  claim to - from >= 60m
}

// Whether all the counts are as they were, apart from one chain's for one quarter.
pub spec fn State.keeps_other_counts(self, was: State, quarter: Quarter, chain_id: Text) -> Bool {
  every when: Quarter {
    every id: Text {
      if when != quarter or id != chain_id { @counts(when, id) == was.counts(when, id) }
    }
  }
}

// A chain's saves for a quarter are numbered from 1 up to how many there are. So the one with that
// number exists, and is the newest. Each is owned by its chain, so it can be read.
pub spec fn State.is_valid(self) -> Bool {
  opaque
  every key: SaveKey {
    if @saves.row(key) is some(stored) { @is_numbered(key) and stored.owner == key.1 }
  }
}

spec fn State.is_numbered(self, key: SaveKey) -> Bool {
  (quarter, chain_id, number) = key
  last = Int.of(@spec_chain_save_count(quarter, chain_id)) else return false
  1 <= number <= last and @saves.row((quarter, chain_id, last)) is not none
}

pub proof fn new_state_is_valid() { claim State {}.is_valid() }

// ## For the rules

fn State.leaves_no_gap(self, key: SaveKey) -> Bool {
  claim if result { @is_numbered(key) }

  (quarter, chain_id, number) = key
  count = @chain_save_count(quarter, chain_id)
  1 <= number <= count and @saves.has((quarter, chain_id, count))
}

fn State.has_valid_saves(self) -> Bool {
  claim if result { @is_valid() }

  @saves.all().keys().all(key => @leaves_no_gap(key) and @saves.get(key)?.owner == key.1)
}

// These three look inside any chain's saves, so only the rules can call them.
fn State.is_within_limit(self, key: SaveKey, now: Moment) -> Bool {
  claim result == @has_room_for(key, now)

  (quarter, chain_id, number) = key
  if number <= 100 { return true }
  for earlier in number - 100..number {
    at = @saves.get((quarter, chain_id, earlier))?.read(private_rows.read_as(chain_id))?.at
    if at is some(saved) and now - saved >= 60m { return true }
  }

  false
}

fn State.has_counts(self, quarter: Quarter, chain_id: Str) -> Bool {
  claim result == (@counts(quarter, chain_id) is not none)

  newest = @saves.get((quarter, chain_id, @chain_save_count(quarter, chain_id)))
  newest?.read(private_rows.read_as(chain_id))?.tally is not none
}

fn State.has_open_counts(self, chain_id: Str) -> Bool {
  claim result == any quarter: Quarter {
    @quarters.row(quarter) is some(:open) and @counts(quarter, chain_id) is not none
  }

  @quarters.all().keys().any(quarter => @is_open(quarter) and @has_counts(quarter, chain_id))
}
