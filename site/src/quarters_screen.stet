// The analysts' list of quarters.
import icons { Icon }
import widgets/dialog
import ../../share/quarter { Quarter }
import ../../src/quarters { ListedQuarter }
import ./layout { DialogButtons, QuarterBadge }
import ./shell { Shell }

view QuartersScreen() at "/quarters" in Shell {
  live listed = await Server.quarters.list()
  var is_opening = false

  <title>"Quarters"</title>
  <header>
    <hgroup>
      <h1>"Quarters"</h1>
      <p>"Managers can enter their counts from when you open a quarter until you close it."</p>
    </hgroup>
    <button class="primary" on.click={@is_opening = true}>
      <Icon name={icons.calendar_plus}/>
      "Open a quarter"
    </button>
  </header>
  if @listed.is_empty() { <p class="empty">"No quarter has been opened yet."</p> }
  <ul class="cards">
    for item in @listed { <QuarterCard item={item}/> }
  </ul>
  if @is_opening {
    <OpenDialog taken={@listed.map(it => it.quarter)} on.close={@is_opening = false}/>
  }
}

view QuarterCard(item: ListedQuarter) {
  <li class="card">
    <header>
      <h2>
        <a class="quarter-name card-link" href="/quarters/{item.quarter}">{item.quarter.label()}</a>
      </h2>
      <QuarterBadge is_open={item.is_open}/>
    </header>
    <p class="muted">{item.quarter.months()}</p>
    if item.is_open {
      <progress
        aria-label="Chains reported"
        value={item.reported}
        max={max(item.expected, 1)}
      ></progress>
      <p class="card-foot">
        "{item.reported} of {item.expected.with_noun("chain", "chains")} reported"
      </p>
    } else {
      <p class="card-foot">"{item.reported.with_noun("chain", "chains")} reported"</p>
    }
  </li>
}

view OpenDialog(taken: List<Quarter>, on.close) {
  var now = Clock.now()
  live choices = last_ten_years(@now).filter(quarter => not taken.has(quarter))

  // Counts are usually gathered for the quarter that has just ended.
  live suggested =
    @choices.first_where(it => Quarter.at(@now)?.previous() == it) else @choices.first()

  <dialog.Dialog aria-label="New quarter" on.close={on.close()}>
    <h2>"New quarter"</h2>
    // allow(unchecked-edit): the field only suggests a quarter, and replaces nothing.
    <form
      on.submit={
        await Server.quarters.open(form)
        await on.close()
      }
    >
      <label>
        "Quarter"
        <select name="quarter" value={@suggested} required>
          for quarter in @choices key quarter {
            <option value="{quarter}">{quarter.label()}</option>
          }
        </select>
      </label>
      <DialogButtons accept="Open" on.cancel={on.close()}/>
    </form>
  </dialog.Dialog>
}

// The current quarter comes first.
fn last_ten_years(now: Moment) -> List<Quarter> {
  var found = List<Quarter>(), next = Quarter.at(now)
  while found.size < 40 and next is some(quarter) {
    found.push(quarter)
    next = quarter.previous()
  }

  found
}
