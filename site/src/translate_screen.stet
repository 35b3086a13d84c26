// Where a mark at one chain is translated to the others. The choices are in the address, so a link
// shows someone else the same thing.
import icons { Icon }
import ../../share/quarter { Quarter }
import ../../src/account
import ../../src/comparison { Period }
import ./shell { Shell }
import ./translator { Tab, Translator }

view TranslateScreen(
  edit quarter: Quarter? = none,
  edit chain: Text = "",
  edit mark: Int? = none,
  edit tab: Tab = :side_by_side,
) at "/translate" in Shell {
  live compared = await Server.comparison.around(@quarter)
  live me = await Server.account.me()

  // Once a mark is picked, the address names its quarter too, since the default moves on.
  task pin_quarter {
    run while @quarter is none and not @chain.is_empty()

    @quarter = @compared.periods.first()?.quarter
  }

  <title>"Translate a mark"</title>
  <header>
    <hgroup>
      <h1>"Translate a mark"</h1>
      <p>"By where it falls among each chain's own reviews."</p>
    </hgroup>
    if @compared.periods.first() is some(period) {
      <select
        aria-label="Quarter"
        class="quarter-choice"
        value={period.quarter}
        on.change={@quarter = value}
      >
        for choice in @compared.choices key choice {
          <option value="{choice}">{choice.label()}</option>
        }
      </select>
    }
  </header>
  if @compared.periods.first() is some(period) {
    if period.is_open { <Provisional period={period}/> }
    if period.chains.size >= 2 {
      <Translator
        periods={@compared.periods}
        own_chain={@me.chain_id}
        chain={edit @chain}
        mark={edit @mark}
        tab={edit @tab}
      />
    } else {
      <NothingYet>
        "It takes two chains' counts to translate a mark, and {period.quarter.label()} has {period.chains.size}."
      </NothingYet>
    }
  } else if @compared.is_own_chain_retired {
    <NothingYet>"You can't compare the chains, because yours has been retired."</NothingYet>
  } else if @me.role is not :manager {
    <NothingYet>
      "Add the chains, invite their managers and open a quarter. Their counts are compared here."
    </NothingYet>
  } else if @me.chain_id is none {
    <NothingYet>"You can compare the chains once an analyst has given you one."</NothingYet>
  } else {
    <NothingYet>"You can compare the chains once an analyst has closed a quarter."</NothingYet>
  }
}

view Provisional(period: Period) {
  <p class="alert warning">
    <Icon name={icons.hourglass}/>
    <span>
      "{period.quarter.label()} is still open, so these figures may change."
      if not period.awaited.is_empty() { " Still to report: {period.awaited.join(", ")}." }
    </span>
  </p>
}

view NothingYet(children: view()) {
  <div class="empty">
    <Icon name={icons.arrow_left_right}/>
    <p>children()</p>
    <a class="button" href="/example">"Try it on an example"</a>
  </div>
}
