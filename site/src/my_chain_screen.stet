// Where a manager starts: their chain's quarters.
import ../../src/my_chain { MyQuarter }
import ./histogram { Histogram, TotalsLine }
import ./layout { QuarterBadge }
import ./shell { Shell }

view MyChainScreen() at "/my-chain" in Shell {
  live overview = await Server.my_chain.overview()

  <title>"My chain"</title>
  if @overview is some(chain) {
    <header>
      <hgroup>
        <h1>{chain.name}</h1>
        <p>
          if chain.is_retired {
            "This chain has been retired, so its counts can't be changed or added to."
          } else {
            "Your guests give a mark from {chain.scale.label()}. You can change a quarter's counts until it's closed."
          }
        </p>
      </hgroup>
    </header>
    if chain.quarters.is_empty() and not chain.is_retired {
      <p class="empty">"There's nothing to enter until an analyst opens a quarter."</p>
    }
    <ul class="cards">
      for item in chain.quarters { <QuarterCard chain_id={chain.id} item={item}/> }
    </ul>
  } else {
    <h1>"My chain"</h1>
    <p class="empty">"You haven't been given a chain. An analyst can give you one."</p>
  }
}

view QuarterCard(chain_id: Str, item: MyQuarter) {
  live verb = if not item.may_change {
    "See"
  } else if item.tally is none {
    "Enter"
  } else {
    "Correct"
  }

  <li class="card">
    <header>
      <h2>{item.quarter.label()}</h2>
      <QuarterBadge is_open={item.is_open}/>
    </header>
    if item.tally is some(tally) {
      <Histogram totals={tally.totals()}/>
      <TotalsLine totals={tally.totals()}/>
    } else {
      <p class="muted">"Your counts for {item.quarter.months()} haven't been entered yet."</p>
    }
    <a
      class="button card-foot"
      class.primary={item.tally is none}
      href="/counts/{chain_id}/{item.quarter}"
      aria-label="{@verb} the counts for {item.quarter.label()}"
    >
      "{@verb} the counts"
    </a>
  </li>
}
