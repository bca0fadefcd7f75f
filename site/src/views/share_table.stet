// Shows how each bottle's pour follows from its period.
import fields
import icons { Icon }
import extra/data_table
import ../rules/outing { Notes }
import ../rules/plan { Plan }
import ../rules/samples { Sample, samples_of }
import ../rules/spare { Letter }
import ../words
import ./correction_dialog { CorrectionDialog }
import ./crate_view { BottleName }

// A spare has its own row, below its bottle's.
data Row {
  number: Int,
  spare: Letter? = none,
  time: Int,
  period: Text,
  runoff: Text,
  share: Text,
  holds: Text,
  pour: Text,
}

pub Row is fields.Fields

fn rows_for(sample: Sample, notes: Notes, plan: Plan) -> List<Row> {
  share = plan.share_of(sample.number)
  runoff = share?.runoff else 0
  row = Row {
    number: sample.number,
    time: sample.time,
    period: match share {
      some(used) => words.period(used.period, plan.whole)
      none => words.absence(sample.absence() else panic("a usable bottle has a share"))
    },
    runoff: words.volume(runoff, notes.units),
    share: words.percent(runoff, plan.runoff()),
    holds: words.ml(sample.bottle.holds),
    pour: words.ml(share?.pour.bottle else 0),
  }

  spare = sample.bottle.spare else return [row]
  spare_row = Row {
    ..row,
    spare: spare.letter,
    period: "With bottle {sample.number}",
    runoff: "",
    share: "",
    holds: words.ml(spare.holds),
    pour: words.ml(share?.pour.spare else 0),
  }

  [row, spare_row]
}

fn name(row: Row) -> Text {
  row.spare.map(letter => words.spare_in_sentence(letter)) else "bottle {row.number}"
}

pub view ShareTable(notes: Notes, plan: Plan) {
  var correcting: Row? = none
  live rows = samples_of(notes.storm).flat_map(sample => rows_for(sample, notes, plan))
  live columns = [
    data_table.column("number", "Sample", has_data: false),
    data_table.column("period", "Stands for", sortable: false, width: 210, cell_class: "wrap"),
    data_table.column("runoff", "Runoff", sortable: false, numeric: true),
    data_table.column("share", "Share", sortable: false, numeric: true),
    data_table.column("holds", "Holds", sortable: false, numeric: true),
    data_table.column("pour", "Pour", sortable: false, numeric: true, cell_class: "card-top"),
    data_table.actions_column("Correct"),
  ]
  live table = data_table.table(@rows, row => name(row), @columns, is_paged: false)

  <section class="card stack shares">
    <hgroup>
      <h2>"Check the bottles"</h2>
      <p>"If one holds less than it says here, correct it before you pour."</p>
    </hgroup>
    <data_table.Table table={@table} label="Shares" empty="No bottles were filled.">
      view cell(row, field) {
        match field {
          "number" => <BottleName number={row.number} spare={row.spare}/>
          "pour" => <strong>{row.pour}</strong>
          "actions" => <button
            class="ghost icon small"
            aria-label="Correct {name(row)}"
            on.click={@correcting = row}
          >
            <Icon name={icons.pencil}/>
          </button>
          else => "{@table.cell_text(row, field)}"
        }
      }
    </data_table.Table>
  </section>
  if @correcting is some(row) and notes.storm.reading_at(row.time) is some(reading) {
    <CorrectionDialog name="bottle {row.number}" reading={reading} on.close={@correcting = none}/>
  }
}
