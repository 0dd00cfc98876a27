// The part of Another delta where a chart is named, or found by its name.
import ./rules/naming { TooLong, longest }
import ./rules/terrain { Number }
import ./saving

pub view NameForm() {
  // Until something is typed, the field follows the name, which another tab may change.
  var typed: Text? = none
  var refusal: TooLong? = none
  live text = @typed else saving.name else ""

  fn save() {
    name = naming.read_name(@text) catch too_long {
      @refusal = too_long

      // On a phone that's held sideways, the field may be the last thing on the screen.
      return Window.scroll_into_view("refusal")
    }

    saving.rename(name)
    @typed = none
  }

  <form class="naming" on.submit={save()}>
    <label>
      "Name this chart"
      <input
        autocomplete="off"
        aria-invalid={@refusal is not none}
        aria-describedby="refusal"
        value={@text}
        on.input={(@typed, @refusal) = (value, none)}
      />
    </label>
    <button>"Save name"</button>
    <p id="refusal" class="danger" role="alert">
      if @refusal is some(too_long) {
        "A name can have up to {longest} characters, and that has {too_long.characters}."
      }
    </p>
  </form>
}

pub view NamedCharts(on.choose: Number) {
  if not saving.named_charts.is_empty() {
    <ul class="named" aria-label="Named charts">
      for chart in saving.named_charts {
        <li>
          <button on.click={on.choose(chart.number)}>
            <span>"No. {chart.number}: " <bdi>{chart.name}</bdi></span>
          </button>
        </li>
      }
    </ul>
  }
}
