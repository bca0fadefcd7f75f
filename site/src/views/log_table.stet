// Lists every reading, newest first, each with a button to correct it.
import fields
import icons { Icon }
import extra/data_table
import ../notebook
import ../report { remarks }
import ../rules/outing { Notes }
import ../rules/samples { samples_of }
import ../words
import ./correction_dialog { CorrectionDialog }
import ./crate_view { BottleName }

data Row {
  time: Int,
  when: Text,
  number: Int?,
  depth: Text,
  flow: Text,
  holds: Text,
  remarks: Text,
}

pub Row is fields.Fields

fn rows_of(notes: Notes) -> List<Row> {
  samples = samples_of(notes.storm)
  notes.storm.readings.reversed().map(reading => Row {
    time: reading.time,
    when: words.time(reading.time, notes.storm.readings[0].time),
    number: samples.first_where(sample => sample.time == reading.time)?.number,
    depth: "{words.depth(reading.depth)} {notes.units.depth}",
    flow: "{words.flow(notes.rating.flow_at(reading.depth))} {notes.units.flow}",
    holds: if reading.bottle is none { "" } else { words.ml(reading.bottle_holds()) },
    remarks: remarks(notes, samples, reading),
  })
}

pub view LogTable() {
  var correcting: Int? = none
  live rows = rows_of(notebook.notes)
  live columns = [
    data_table.column("time", "Time", cell_class: "wrap", has_data: false),
    data_table.column("number", "Sample", has_data: false),
    data_table.column("depth", "Depth", sortable: false, numeric: true),
    data_table.column("flow", "Flow", sortable: false, numeric: true),
    data_table.column("holds", "Holds", sortable: false, numeric: true),
    data_table.column("remarks", "Remarks", sortable: false, cell_class: "wrap"),
    data_table.actions_column("Correct"),
  ]
  live table = data_table.table(@rows, row => "{row.time}", @columns, is_paged: false)

  <section class="card stack log">
    <h2>"Field log"</h2>
    <data_table.Table table={@table} label="Field log" empty="Nothing is logged yet.">
      view cell(row, field) {
        match field {
          "time" => "{row.when}"
          "number" => if row.number is some(number) {
            <BottleName number={number}/>
          } else {
            "Depth only"
          }
          "actions" => <button
            class="ghost icon small"
            aria-label="Correct {name(row)}"
            disabled={notebook.is_pouring}
            on.click={@correcting = row.time}
          >
            <Icon name={icons.pencil}/>
          </button>
          else => "{@table.cell_text(row, field)}"
        }
      }
    </data_table.Table>
  </section>
  if @rows.first_where(row => row.time == @correcting) is some(row)
      and notebook.notes.storm.reading_at(row.time) is some(reading) {
    <CorrectionDialog name={name(row)} reading={reading} on.close={@correcting = none}/>
  }
}

fn name(row: Row) -> Text {
  if row.number is some(number) { "bottle {number}" } else { "the depth at {row.when}" }
}
