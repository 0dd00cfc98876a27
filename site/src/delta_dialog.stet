import widgets/dialog
import ./game
import ./names_view { NameForm, NamedCharts }
import ./rules/terrain { Number, delta_count }
import ./saving

pub view DeltaDialog(on.close) {
  var chosen: Number? = saving.random_number()

  fn set_out(number: Number) {
    saving.open(number)
    on.close()
  }

  action start_again() {
    skip if running

    number = game.number
    if await dialog.confirm(
      "Tear up your chart of delta no. {number}?",
      accept: "Tear it up",
      is_destructive: true,
    ) {
      saving.start_again(number)
      await on.close()
    }
  }

  <dialog.Dialog class="light" aria-label="Choose a delta" on.close={on.close()}>
    <form on.submit={set_out(@chosen else return)}>
      <h2>"Choose a delta"</h2>
      <label>
        "Delta number"
        <input inputmode="numeric" value={edit @chosen}/>
      </label>
      <p>
        "They run from 1 to {delta_count}, and each is the same for everyone. "
        "This browser keeps every chart until you tear it up, so you can come back to no. {game.number}."
      </p>
      <footer>
        <button type="button" class="ghost" on.click={start_again()}>
          "Start no. {game.number} again"
        </button>
        <button type="button" on.click={on.close()}>"Stay here"</button>
        <button class="primary" disabled={@chosen is none}>"Set out"</button>
      </footer>
    </form>
    <NameForm/>

    // The list comes last, so that however long it is, nothing else has to be looked for beyond it.
    <NamedCharts on.choose={set_out(value)}/>
  </dialog.Dialog>
}
