// Where a mark at one chain is translated to the others. The choices are in the address, so a link
// shows someone else the same thing.
import icons { Icon }
import ../../share/quarter { Quarter }
import ../../src/account
import ../../src/comparison
import ./shell { Shell }
import ./span_notices { SpanNotices }
import ./span_picker { SpanPicker }
import ./translator { Tab, Translator }

view TranslateScreen(
  edit quarter: Quarter? = none,
  edit last: Quarter? = none,
  edit chain: Text = "",
  edit mark: Int? = none,
  edit tab: Tab = :side_by_side,
) at "/translate" in Shell {
  live outcome = await Server.comparison.of_span(@quarter, @last)
  live me = await Server.account.me()

  // Once a mark is picked, the address names its quarter too, since the default moves on.
  task pin_quarter {
    run while @quarter is none and not @chain.is_empty()

    if @outcome is :compared(compared) { @quarter = compared.span.first }
  }

  <title>"Translate a mark"</title>
  <header>
    <hgroup>
      <h1>"Translate a mark"</h1>
      <p>"By where it falls among each chain's own reviews."</p>
    </hgroup>
    if @outcome is :compared(compared) {
      <SpanPicker
        choices={compared.choices}
        span={compared.span}
        first={edit @quarter}
        last={edit @last}
      />
    }
  </header>
  if @outcome is :compared(compared) {
    <SpanNotices compared={compared}/>
    if compared.chains.size >= 2 {
      <Translator
        compared={compared}
        own_chain={@me.chain_id}
        chain={edit @chain}
        mark={edit @mark}
        tab={edit @tab}
      />
    } else if compared.span.fault() is none {
      <NothingYet>
        "It takes two chains' counts to translate a mark, and {compared.span.label()} has {compared.chains.size}."
      </NothingYet>
    }
  } else if @outcome is :own_chain_retired {
    <NothingYet>"You can't compare the chains, because yours has been retired."</NothingYet>
  } else if @me.role is not :manager {
    <NothingYet>
      "Add the chains, invite their managers and open a quarter. Their counts are compared here."
    </NothingYet>
  } else if @me.chain_id is none {
    <NothingYet>"You can compare the chains once an analyst has given you one."</NothingYet>
  } else {
    <NothingYet>"You can compare the chains once an analyst has closed a quarter."</NothingYet>
  }
}

view NothingYet(children: view()) {
  <div class="empty">
    <Icon name={icons.arrow_left_right}/>
    <p>children()</p>
    <a class="button" href="/example">"Try it on an example"</a>
  </div>
}
