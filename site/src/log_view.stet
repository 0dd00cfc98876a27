// Every sounding, as the boatman wrote it down.
import fields
import extra/data_table
import widgets/dialog
import ./game
import ./remarks { day_and_hour, signed }
import ./rules/tide { Minute }

pub data Entry { minute: Minute, reading: Int, tide: Int, charted: Int }
pub Entry is fields.Fields

pub view LogView(on.close) {
  live entries = game.voyage.log.map(sounding => {
    Entry {
      minute: sounding.minute,
      reading: sounding.reading,
      tide: tide.height(sounding.minute),
      charted: sounding.corrected(),
    }
  })

  live columns = [
    data_table.column("minute", "Hour"),
    data_table.column("reading", "Line"),
    data_table.column("tide", "Tide"),
    data_table.column("charted", "Chart"),
  ]
  live table =
    data_table.table(@entries, entry => "{entry.minute}", @columns, default_sort: "-minute")

  <dialog.Sheet class="light log" side={:left} aria-label="Log of soundings" on.close={on.close()}>
    <div class="stack">
      <div class="row">
        <h2>"Log of soundings"</h2>
        <button class="end" on.click={on.close()}>"Close"</button>
      </div>
      <p>
        "In inches. The line, less the tide, goes on the chart. Ground with a minus dries at low water."
      </p>
      <data_table.Table
        table={@table}
        label="Soundings"
        cards={false}
        empty="Nothing yet. Cast the line to begin."
      >
        view cell(entry, field) {
          match field {
            "minute" => "{day_and_hour(entry.minute)}"
            "charted" => <strong>{signed(entry.charted)}</strong>
            else => "{@table.cell_text(entry, field)}"
          }
        }
      </data_table.Table>
      <data_table.Footer table={@table}/>
    </div>
  </dialog.Sheet>
}
