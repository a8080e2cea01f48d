// A table of every crossing, and how long the train will occupy it.
import fields
import extra/data_table
import widgets/dialog
import ../game { Game }
import ../session
import ../words

// Crossings are numbered from 1, in the order that they were built.
data Row { number: Int, kind: Text, occupancy: Text }
Row is fields.Fields

fn rows_of(game: Game) -> List<Row> {
  List.filled_by(game.crossings.size, index => Row {
    number: index + 1,
    kind: words.kind_of(game.crossings[index]),
    occupancy: words.occupancy(game, game.crossings[index]),
  })
}

pub view Timetable(on.close) {
  var rows = rows_of(session.game)
  live columns = [
    data_table.column("number", "No.", numeric: true),
    data_table.column("kind", "Kind"),
    data_table.column("occupancy", "If the train keeps moving", sortable: false),
  ]
  live table = data_table.table(@rows, row => "{row.number}", @columns)

  // There may be a thousand rows, which is too many to write out again for each frame.
  task refresh {
    loop {
      await sleep(500ms)
      @rows = rows_of(session.game)
    }
  }

  fn show(number: Int) {
    if session.game.crossings.get(number - 1) is some(crossing) { session.show_crossing(crossing) }
    on.close()
  }

  <dialog.Sheet side={:right} class="timetable" aria-label="Crossings" on.close={on.close()}>
    <header class="row">
      <h2>"Crossings"</h2>
      <button class="end" on.click={on.close()}>"Close"</button>
    </header>
    <data_table.Table
      table={@table}
      label="Crossings"
      empty="The track doesn't cross itself yet."
      cards={false}
    >
      view cell(row, field) {
        if field == "number" {
          <button class="link" aria-label="Show crossing {row.number}" on.click={show(row.number)}>
            "{row.number}"
          </button>
        } else {
          "{@table.cell_text(row, field)}"
        }
      }
    </data_table.Table>
    <data_table.Footer table={@table}/>
  </dialog.Sheet>
}
