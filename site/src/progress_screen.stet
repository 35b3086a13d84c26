// How the chains are getting on with one quarter. This is where an analyst closes it.
import calls
import fields
import icons { Icon }
import locale
import router
import extra/data_table
import widgets/dialog
import widgets/relative_time { RelativeTime }
import ../../share/quarter { Quarter }
import ../../src/quarters { ChainProgress, Progress }
import ./histogram { Histogram }
import ./shell { Shell }

view ProgressScreen(quarter: Quarter) at "/quarters/{quarter}" in Shell {
  live progress = await Server.quarters.progress(quarter)
  live tallies = @progress.chains.filter_map(chain => chain.newest?.tally)
  live decision = calls.deciding_on(@progress.standing)

  fn close() {
    detail = closing_warning(quarter, @progress, Clock.now())
    if await dialog.confirm(
      "Close {quarter.label()}?",
      detail: detail,
      accept: "Close it for good",
    ) {
      await Server.quarters.close(quarter, @decision.seen)
    }
  }

  fn remove() {
    await Server.quarters.remove(quarter)
    router.replace("/quarters")
  }

  <title>{quarter.label()}</title>
  <header>
    <hgroup>
      <h1>{quarter.label()}</h1>
      if @progress.closed is some(closed) {
        <p>"Closed by {closed.by} on {locale.moment_date(closed.at)}. Its counts are final."</p>
      } else {
        <p>"Open. Managers can still change their counts for {quarter.months()}."</p>
      }
    </hgroup>
    if @tallies.size >= 2 {
      <a class="button" href="/translate?quarter={quarter}">
        <Icon name={icons.arrow_left_right}/>
        "Translate its marks"
      </a>
    }
    if @progress.closed is none {
      if @progress.standing.quarter_save_count == 0 {
        <button class="ghost" on.click={await remove()}>"Remove the quarter"</button>
      }
      <button
        class="primary"
        disabled={@progress.standing.quarter_save_count == 0}
        on.click={await close()}
      >
        <Icon name={icons.lock}/>
        "Close the quarter"
      </button>
    }
  </header>
  <dl class="stats">
    <div><dt>"Chains reported"</dt><dd>"{@tallies.size}"</dd></div>
    if @progress.closed is none {
      <div><dt>"Still to report"</dt><dd>"{@progress.chains.size - @tallies.size}"</dd></div>
    }
    <div><dt>"Guests counted"</dt><dd>{@tallies.sum(it => it.guests()).with_commas()}</dd></div>
  </dl>
  <ProgressTable quarter={quarter} progress={@progress}/>
}

fn closing_warning(quarter: Quarter, progress: Progress, now: Moment) -> Text {
  missing = progress.standing.missing
  has_counts = progress.chains.any(chain => chain.has_reported)
  var warning = ""
  if not quarter.has_ended(now) { warning.add("This quarter isn't over yet. ") }
  if not has_counts {
    warning.add("No chain has counts in it. ")
  } else if not missing.is_empty() {
    warning.add("It will have no counts from {missing}. ")
  }

  warning.add("Nobody can change its counts afterward, and it can't be reopened.")
  if has_counts and progress.can_mail { warning.add(" Managers will be emailed their results.") }

  warning
}

data ProgressRow { id: Text, name: Text, guests: Int?, saved_at: Moment? }

ProgressRow is fields.Fields

fn row_for(chain: ChainProgress) -> ProgressRow {
  guests = chain.newest?.tally?.guests()
  ProgressRow { id: chain.id, name: chain.name, guests, saved_at: chain.newest?.at }
}

view ProgressTable(quarter: Quarter, progress: Progress) {
  live rows = progress.chains.map(row_for)
  live columns = [
    data_table.column("name", "Chain"),
    data_table.column("shape", "Distribution", has_data: false),
    data_table.column("guests", "Guests"),
    data_table.column("average", "Average", numeric: true, has_data: false),
    data_table.column("saved_at", "Last saved"),
  ]
  live table = data_table.table(@rows, row => row.id, @columns)
  live why_empty = if progress.closed is none {
    "There are no chains yet."
  } else {
    "No chain has counts in this quarter."
  }

  <data_table.Table table={@table} label="Chains" class="progress" empty={@why_empty}>
    view cell(row, field) {
      chain = progress.chains.first_where(it => it.id == row.id) else return
      <ProgressCell quarter={quarter} chain={chain} field={field}/>
    }
  </data_table.Table>
  if @table.page_count > 1 { <data_table.Footer table={@table}/> }
}

view ProgressCell(quarter: Quarter, chain: ChainProgress, field: Str) {
  live reported = chain.newest?.tally

  match (field, @reported) {
    ("name", _) => <div>
      <a class="row-link chain-name" href="/counts/{chain.id}/{quarter}">{chain.name}</a>
      <small>
        if chain.managers.is_empty() { "No manager" } else { {chain.managers.join(", ")} }
      </small>
    </div>
    ("shape", some(tally)) => <Histogram totals={tally.totals()}/>
    ("shape", none) => <span class="status warning">"No counts yet"</span>
    ("guests", some(tally)) => "{tally.guests().with_commas()}"
    ("average", some(tally)) => "{tally.totals().average()} of {tally.scale.highest}"
    ("saved_at", _) => if chain.newest is some(save) {
      <RelativeTime at={save.at} is_past={true}/>
    }
    else => {}
  }
}
