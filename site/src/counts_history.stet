// Who saved a chain's counts, and what each save changed.
import locale
import ../../share/tally { Tally }
import ../../src/counts { Version }

// `versions` begins with the newest.
pub view History(versions: List<Version>) {
  <div class="card stack">
    <h2>"History"</h2>
    <ol class="list history">
      for i, version in versions {
        <li>
          <div>
            <span>{what_changed(versions.get(i + 1)?.tally, version.tally)}</span>
            <small>"{version.by}, {locale.date_time(version.at)}"</small>
          </div>
        </li>
      }
    </ol>
  </div>
}

fn what_changed(earlier: read Tally?, later: read Tally?) -> Text {
  now = later else return "Withdrew the counts"
  if earlier is some(was) and was.scale == now.scale {
    changes = now.scale.marks().filter_map(mark => {
      (from, to) = (was.split(mark).at, now.split(mark).at)
      if from == to { return none }
      "mark {mark} from {from.with_commas()} to {to.with_commas()}"
    })

    return "Changed {changes.join("; ")}"
  }

  "Entered {now.guests().with_noun("guest", "guests")}"
}
