// The limit on a chain's saves for a quarter. Every save is kept for good, so without it a script
// could fill the server. It goes by the history alone, which is why a restart doesn't reset it.
import calls
import server/backend { User }
import ../share/quarter { Quarter }
import ./access
import ./state { State }

const max_saves = 100
const counted_for = 60m

// Refuses if the chain may not add another save to the quarter's history yet.
pub fn check(db: State, user: User, quarter: Quarter, chain_id: Str, now: Moment) {
  spec next = (quarter, Text(chain_id), db.spec_chain_save_count(quarter, chain_id) + 1)
  claim succeeds
    == (access.is_follower(db, user, chain_id)
      and db.chains.row(chain_id) is not none
      and db.has_room_for(next, now))

  _ = access.chain_to_follow(db, user, chain_id)  // Anyone else might be told that it has none.
  count = access.chain_save_count(db, user, quarter, chain_id)
  if count < max_saves { return }

  times = List.filled_by(max_saves, i => {
    access.read_save(db, user, (quarter, Text(chain_id), count - i))?.at
      else panic("saves are numbered with no gaps")
  })

  prove every number in count - 99..=count {
    db.save_at((quarter, Text(chain_id), number))?.at == times[count - number]
  }

  minutes = minutes_to_wait(times, now)
  if minutes > 0 {
    wait = minutes.with_noun("minute", "minutes")
    fail calls.invalid(
      "Your chain has reached its limit of {max_saves} saves an hour for {quarter.label()}. Try again in {wait}."
    )
  }
}

// How long it is until one of these saves stops counting. The first that was made may not have the
// earliest time, if the clock has been put right since.
fn minutes_to_wait(times: [Moment], now: Moment) -> Int {
  require not times.is_empty()

  // Waiting that long is enough, and a minute less isn't.
  claim result >= 0
  claim any at in times { is_hour_old_after(result, at, now) }
  claim if result > 0 {
    every at in times { not is_hour_old_after(result - 1, at, now) }
  }

  earliest = times.min() else panic("there's at least one")
  left = counted_for.micros() - (now - earliest).micros()
  if left > 0 { left.ceil_div(1m.micros()) } else { 0 }
}

spec fn is_hour_old_after(minutes: Int, at: Moment, now: Moment) -> Bool {
  now.micros() + minutes * 60_000_000 - at.micros() >= 60 * 60_000_000
}
