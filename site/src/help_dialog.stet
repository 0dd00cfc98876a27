import widgets/dialog
import widgets/shortcuts
import ./controls { commands }
import ./rules/bed { draft }
import ./rules/naming
import ./rules/tide { high_water }

pub view HelpDialog(on.close) {
  <dialog.Dialog class="light help" aria-label="How to play" on.close={on.close()}>
    <div class="stack">
      <div class="row">
        <h2>"How to sound a delta"</h2>
        <button class="end" on.click={on.close()}>"Close"</button>
      </div>
      <p>
        <strong>"Feel your way. "</strong>
        "The boat needs {draft} inches, and the deep water seldom runs down the middle. Pole with "
        "the arrows or W, A, S and D. Cast with the keys below, or click the water."
      </p>
      <p>
        <strong>"Make your chart. "</strong>
        "Each reading is charted less the tide. The wash stays pale, with no contours, until three "
        "spots have been sounded nearby. The contours are at −12, 12, 36 and 72 inches, and a red "
        "cross is where you struck. Zoom in to see more figures. To look around, drag the "
        "chart, or Tab to it and use the arrows."
      </p>
      <p>
        <strong>"Steer by it. "</strong>
        "Click the chart, and the boat goes there through the water that you've charted. If the "
        "chart is wrong, you'll soon know."
      </p>
      <p>
        <strong>"Go back safely. "</strong>
        "A spot is proven for any tide on which its figure makes {draft} inches, or on which you've "
        "floated there, and for any higher. Your track is solid where it's proven, and broken "
        "elsewhere. Press Passage, and choose the start or a place, or click your track. Go takes "
        "you there through proven water, casting and waiting where it must, and never later than "
        "the hour it promises. Escape or Stop ends a passage, and so does steering or casting. "
        "By keyboard, Tab to a goal or to Go, and press Enter."
      </p>
      <p>
        <strong>"Use the tide. "</strong>
        "It rises {high_water} inches, twice a day, and the clock moves only when you do something "
        "or wait. Low water bares the banks. Two villages and the sea can be reached only near "
        "high water. Look for smoke over the reeds, and keep clear of wading egrets."
      </p>
      <p>
        <strong>"Name your chart. "</strong>
        "In Another delta, type a name of up to {naming.longest} characters, and press Enter or Save "
        "name. It becomes the chart's title, and is listed there, so that you can choose it to "
        "come back. An empty name removes it."
      </p>
      <shortcuts.Sheet commands={commands}/>
    </div>
  </dialog.Dialog>
}
