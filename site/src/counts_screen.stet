// One chain's counts for one quarter: a form for its manager, and a record for everyone else.
import calls
import editing { Draft }
import icons { Icon }
import widgets/dialog
import widgets/toasts
import ../../share/quarter { Quarter }
import ../../share/tally { Tally }
import ../../share/typed_counts
import ../../src/counts { Sheet }
import ./counts_history { History }
import ./histogram { Histogram, TallyLine }
import ./layout { QuarterBadge }
import ./shares_table { EditableSharesTable, SharesTable }
import ./shell { Shell }

view CountsScreen(chain_id: Text, quarter: Quarter) at "/counts/{chain_id}/{quarter}" in Shell {
  live sheet = await Server.counts.sheet(quarter, chain_id)
  live saved = @sheet.history.first()?.tally

  <title>"{@sheet.chain_name}, {quarter.label()}"</title>
  <header>
    <hgroup>
      <h1>"{@sheet.chain_name}, {quarter.label()}"</h1>
      <p>"How many guests gave each mark from {quarter.months()}."</p>
    </hgroup>
    <QuarterBadge is_open={@sheet.is_open}/>
  </header>
  if @sheet.lock is some(reason) {
    <p class="alert"><Icon name={icons.lock}/>{reason}</p>
    <SavedCounts sheet={@sheet} saved={@saved}/>
  } else {
    // Counts that were typed for one scale mean nothing on another, so the form then starts over.
    <CountsForm
      key={@sheet.scale.label()}
      chain_id={chain_id}
      quarter={quarter}
      sheet={@sheet}
      saved={@saved}
    />
  }
}

view SavedCounts(sheet: Sheet, saved: Tally?) {
  <div class="with-aside">
    if saved is some(tally) {
      <SharesTable tally={tally}/>
    } else {
      <p class="empty">"There are no counts for this quarter."</p>
    }
    <Aside sheet={sheet} tally={saved}/>
  </div>
}

view CountsForm(chain_id: Text, quarter: Quarter, sheet: Sheet, saved: Tally?) {
  var draft = Draft.of(typed_counts.of(sheet.scale, saved))

  // The shares follow the typing, and are blank while a field holds something that isn't a count.
  live typed = if @draft.value() is some(rows) {
    typed_counts.to_tally(sheet.scale, rows)
  } else {
    none
  }

  live decision = calls.deciding_on(sheet.history.size)

  fn withdraw() {
    is_sure = await dialog.confirm(
      "Withdraw the counts for {quarter.label()}?",
      detail: "They'll be left out of the quarter until you enter new ones.",
      accept: "Withdraw them",
      is_destructive: true,
    )
    if is_sure {
      await Server.counts.withdraw(quarter, chain_id, @decision.seen)
    }
  }

  <div class="with-aside">
    <form
      edits={edit @draft}
      key={quarter}
      on.submit={
        await Server.counts.save(quarter, chain_id, form)
        toasts.show("Your counts have been saved.", kind: :success)
      }
    >
      <EditableSharesTable draft={edit @draft} scale={sheet.scale} typed={@typed}/>
      <small class="muted">
        "You can paste a column from a spreadsheet, with the lowest mark first. A blank counts as nobody."
      </small>
      <footer>
        <p class="muted" role="status">
          if @typed != saved { "Not saved yet" } else if saved is not none { "Saved" }
        </p>
        if saved is not none {
          <button type="button" class="ghost" on.click={await withdraw()}>"Withdraw"</button>
        }
        <button class="primary">"Save counts"</button>
      </footer>
    </form>
    <Aside sheet={sheet} tally={@typed}/>
  </div>
}

view Aside(sheet: Sheet, tally: Tally?) {
  <aside class="stack">
    <div class="card stack">
      <h2>"Distribution"</h2>
      if tally is some(counted) {
        <Histogram tally={counted}/>
        <TallyLine tally={counted}/>
      } else {
        <p class="muted">"There's nothing to draw yet."</p>
      }
    </div>
    if not sheet.history.is_empty() { <History versions={sheet.history}/> }
  </aside>
}
