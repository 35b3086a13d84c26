// The translator, on made-up chains.
import ../../share/quarter { Quarter }
import ../../share/span { Span }
import ./example
import ./shell { Shell }
import ./span_notices { SpanNotices }
import ./span_picker { SpanPicker }
import ./translator { Tab, Translator }

view ExampleScreen(
  edit quarter: Quarter? = none,
  edit last: Quarter? = none,
  edit chain: Text = "cityline",
  edit mark: Int? = none,
  edit tab: Tab = :side_by_side,
) at "/example" in Shell {
  live first = @quarter else example.quarters[0]
  live span = Span { first: @first, last: @last else @first }
  live compared = example.comparison_for(@span)

  <title>"An example"</title>
  <header>
    <hgroup>
      <h1>"An example"</h1>
      <p>"These twelve chains and their counts are made up."</p>
    </hgroup>
    <a class="button" href="/translate">"Back to the real chains"</a>
  </header>
  if @compared is some(compared) {
    <SpanPicker choices={compared.choices} span={@span} first={edit @quarter} last={edit @last}/>
    <SpanNotices compared={compared}/>
    <Translator
      compared={compared}
      own_chain={none}
      chain={edit @chain}
      mark={edit @mark}
      tab={edit @tab}
    />
  } else {
    <div class="empty">
      <p>"The example only has the four quarters of 2026, so it can't show {@span.label()}."</p>
      <a class="button" href="/example">"Start the example again"</a>
    </div>
  }
}
