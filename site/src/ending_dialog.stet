import widgets/dialog
import ./exporting
import ./game
import ./remarks { day_and_hour }

pub view EndingDialog(on.close, on.move_on) {
  <dialog.AlertDialog class="light ending" aria-label="The delta is charted" on.close={on.close()}>
    <div class="stack">
      // The focus starts here, so that a last press of Space can't dismiss the dialog unread.
      <h2 tabindex="-1" autofocus>"The delta is charted"</h2>
      <p>
        "Five villages and the way to the sea are on your paper, for whoever comes after you. "
        "Under the chart, you can now compare it with the true bed."
      </p>
      <dl class="tally">
        if game.voyage.finished_at() is some(minute) {
          <div><dt>"Finished"</dt><dd>{day_and_hour(minute)}</dd></div>
        }
        <div><dt>"Soundings"</dt><dd>"{game.voyage.log.size}"</dd></div>
        <div><dt>"Times aground"</dt><dd>"{game.voyage.groundings.size}"</dd></div>
      </dl>
      <div class="row">
        <button on.click={exporting.download_chart()}>"Download the chart"</button>
        <button on.click={on.move_on()}>"Try another delta"</button>
        <button class="primary" on.click={on.close()}>"See my chart"</button>
      </div>
    </div>
  </dialog.AlertDialog>
}
