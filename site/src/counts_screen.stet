// One chain's counts for one quarter: a form for its manager, and a record for everyone else.
import calls
import drafts
import editing { Draft }
import icons { Icon }
import widgets/dialog
import widgets/toasts
import ../../share/quarter { Quarter }
import ../../share/tally { Tally }
import ../../share/typed_counts
import ../../src/counts { Sheet }
import ./counts_history { History }
import ./histogram { Histogram, TotalsLine }
import ./layout { QuarterBadge }
import ./shares_table { EditableSharesTable, SharesTable }
import ./shell { Shell }

// `up_to` is the save that the history begins at.
view CountsScreen(
  chain_id: Text,
  quarter: Quarter,
  edit up_to: Int? = none,
) at "/counts/{chain_id}/{quarter}" in Shell {
  live sheet = await Server.counts.sheet(quarter, chain_id, @up_to)

  <title>"{@sheet.chain_name}, {quarter.label()}"</title>
  <header>
    <hgroup>
      <h1>"{@sheet.chain_name}, {quarter.label()}"</h1>
      <p>"How many guests gave each mark from {quarter.months()}."</p>
    </hgroup>
    <QuarterBadge is_open={@sheet.is_open}/>
  </header>
  if @sheet.lock is some(reason) {
    <p class="alert"><Icon name={icons.lock}/>{reason}</p>
    <SavedCounts sheet={@sheet} up_to={edit @up_to}/>
  } else {
    // Counts that were typed for one scale mean nothing on another, so the form then starts over.
    <CountsForm
      key={@sheet.scale.label()}
      chain_id={chain_id}
      quarter={quarter}
      sheet={@sheet}
      up_to={edit @up_to}
    />
  }
}

view SavedCounts(sheet: Sheet, edit up_to: Int?) {
  <div class="with-aside">
    if sheet.counts is some(tally) {
      <SharesTable tally={tally}/>
    } else {
      <p class="empty">"There are no counts for this quarter."</p>
    }
    <Aside sheet={sheet} tally={sheet.counts} up_to={edit @up_to}/>
  </div>
}

view CountsForm(chain_id: Text, quarter: Quarter, sheet: Sheet, edit up_to: Int?) {
  var draft = Draft.of(typed_counts.of(sheet.scale, sheet.counts))

  // The shares follow the typing, and are blank while a field holds something that isn't a count.
  live typed = if @draft.value() is some(rows) {
    typed_counts.to_tally(sheet.scale, rows)
  } else {
    none
  }

  live decision = calls.deciding_on(sheet.chain_save_count)

  fn withdraw() {
    is_sure = await dialog.confirm(
      "Withdraw the counts for {quarter.label()}?",
      detail: "They'll be left out of the quarter until you enter new ones.",
      accept: "Withdraw them",
      is_destructive: true,
    )
    if is_sure {
      await Server.counts.withdraw(quarter, chain_id, @decision.seen)
    }
  }

  <div class="with-aside">
    <form
      edits={edit @draft}
      key={quarter}
      on.submit={
        await Server.counts.save(quarter, chain_id, form)
        toasts.show("Your counts have been saved.", kind: :success)
      }
    >
      <EditableSharesTable draft={edit @draft} scale={sheet.scale} typed={@typed}/>
      <small class="muted">
        "You can paste a column from a spreadsheet, with the lowest mark first. A blank counts as nobody."
      </small>
      // A draft belongs to its account and this screen's address, which has the chain and quarter.
      <drafts.Autosave name="counts on {sheet.scale.label()}"/>
      <footer>
        <p class="muted" role="status">
          if @typed != sheet.counts { "Not saved yet" } else if sheet.counts is not none { "Saved" }
        </p>
        if sheet.counts is not none {
          <button type="button" class="ghost" on.click={await withdraw()}>"Withdraw"</button>
        }
        <button class="primary">"Save counts"</button>
      </footer>
    </form>
    <Aside sheet={sheet} tally={@typed} up_to={edit @up_to}/>
  </div>
}

view Aside(sheet: Sheet, tally: Tally?, edit up_to: Int?) {
  <aside class="stack">
    <div class="card stack">
      <h2>"Distribution"</h2>
      if tally is some(counted) {
        <Histogram totals={counted.totals()}/>
        <TotalsLine totals={counted.totals()}/>
      } else {
        <p class="muted">"There's nothing to draw yet."</p>
      }
    </div>
    if sheet.chain_save_count > 0 { <History sheet={sheet} up_to={edit @up_to}/> }
  </aside>
}
