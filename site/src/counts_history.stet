// Who saved a chain's counts, and what each save changed.
import locale
import ../../share/tally { Tally }
import ../../src/account
import ../../src/counts { Sheet }
import ../../src/people { Person }

// `up_to` chooses the page, by the number of its newest save.
pub view History(sheet: Sheet, edit up_to: Int?) {
  live me = Server.account.me()

  // The last page has no button for older saves, so the card takes the focus from it.
  <div class="card stack" tabindex="-1">
    <h2>"History"</h2>
    if @me?.role is some(:analyst | :admin) {
      <SavesWithAddresses sheet={sheet}/>
    } else {
      <Saves sheet={sheet} everyone={[]}/>
    }
    if sheet.history.size < sheet.chain_save_count {
      <div class="row">
        if sheet.history.last() is some(oldest) and oldest.number > 1 {
          <button on.click={@up_to = oldest.number - 1}>"Older saves"</button>
        }
        if @up_to is not none {
          <button class="ghost" on.click={@up_to = none}>"Newest saves"</button>
        }
      </div>
    }
  </div>
}

// Whoever invites someone chooses their name, so only an address shows whose account it is.
view SavesWithAddresses(sheet: Sheet) {
  live everyone = Server.people.list()

  <Saves sheet={sheet} everyone={@everyone else []}/>
}

view Saves(sheet: Sheet, everyone: List<Person>) {
  <ol class="list history">
    for i, save in sheet.history {
      earlier = if sheet.history.get(i + 1) is some(next) {
        next.tally
      } else {
        sheet.before_history
      }
      <li>
        <div>
          <span>{what_changed(earlier, save.tally)}</span>
          <small>"{save.by}, {locale.date_time(save.at)}"</small>
          if everyone.first_where(it => it.id == save.account_id) is some(saver) {
            <small>{saver.email}</small>
          }
        </div>
      </li>
    }
  </ol>
}

fn what_changed(earlier: read Tally?, later: read Tally?) -> Text {
  now = later else return "Withdrew the counts"
  if earlier is some(was) and was.scale == now.scale {
    changes = now.scale.marks().filter_map(mark => {
      (from, to) = (was.totals().split(mark).at, now.totals().split(mark).at)
      if from == to { return none }
      "mark {mark} from {from.with_commas()} to {to.with_commas()}"
    })

    return "Changed {changes.join("; ")}"
  }

  "Entered {now.guests().with_noun("guest", "guests")}"
}
