// Picking the first and the last quarter.
import ../../share/quarter { Quarter }
import ../../share/span { Span }

// While `last` is none, picking a first quarter shows that one alone.
pub view SpanPicker(choices: List<Quarter>, span: Span, edit first: Quarter?, edit last: Quarter?) {
  <div class="span-picker">
    <label>
      "First quarter"
      <select value={span.first} on.change={@first = value}>
        <QuarterOptions choices={choices}/>
      </select>
    </label>
    <label>
      "Last quarter"
      // The address names the first quarter too, since the default moves on.
      <select value={@last} on.change={(@first, @last) = (span.first, value)}>
        <option value="">"Same as first"</option>
        <QuarterOptions choices={choices}/>
      </select>
    </label>
  </div>
}

view QuarterOptions(choices: List<Quarter>) {
  for choice in choices key choice { <option value="{choice}">{choice.label()}</option> }
}
