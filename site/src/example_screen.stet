// The translator, on made-up chains.
import ./example
import ./shell { Shell }
import ./translator { Tab, Translator }

view ExampleScreen(
  edit chain: Text = "cityline",
  edit mark: Int? = none,
  edit tab: Tab = :side_by_side,
) at "/example" in Shell {
  live periods = example.periods()

  <title>"An example"</title>
  <header>
    <hgroup>
      <h1>"An example"</h1>
      <p>"These twelve chains and their counts are made up."</p>
    </hgroup>
    <a class="button" href="/translate">"Back to the real chains"</a>
  </header>
  <Translator
    periods={@periods}
    own_chain={none}
    chain={edit @chain}
    mark={edit @mark}
    tab={edit @tab}
  />
}
