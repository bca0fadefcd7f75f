// Shows how each bottle's pour follows from its period.
import fields
import icons { Icon }
import extra/data_table
import ../rules/outing { Notes }
import ../rules/plan { Plan }
import ../rules/samples { Sample, samples_of }
import ../words
import ./correction_dialog { CorrectionDialog }
import ./crate_view { BottleName }

data Row {
  number: Int,
  time: Int,
  period: Text,
  runoff: Text,
  share: Text,
  holds: Text,
  pour: Text,
}

pub Row is fields.Fields

fn row_for(sample: Sample, notes: Notes, plan: Plan) -> Row {
  share = plan.share_of(sample.number)
  runoff = share?.runoff else 0
  Row {
    number: sample.number,
    time: sample.time,
    period: match share {
      some(used) => words.period(used.period, plan.whole)
      none => words.absence(sample.absence() else panic("a usable bottle has a share"))
    },
    runoff: words.volume(runoff, notes.units),
    share: words.percent(runoff, plan.runoff()),
    holds: words.ml(sample.bottle.holds),
    pour: words.ml(share?.pour.bottle else 0),
  }
}

pub view ShareTable(notes: Notes, plan: Plan) {
  var correcting: Row? = none
  live rows = samples_of(notes.storm).map(sample => row_for(sample, notes, plan))
  live columns = [
    data_table.column("number", "Sample", has_data: false),
    data_table.column("period", "Stands for", sortable: false, width: 210, cell_class: "wrap"),
    data_table.column("runoff", "Runoff", sortable: false, numeric: true),
    data_table.column("share", "Share", sortable: false, numeric: true),
    data_table.column("holds", "Holds", sortable: false, numeric: true),
    data_table.column("pour", "Pour", sortable: false, numeric: true, cell_class: "card-top"),
    data_table.actions_column("Correct"),
  ]
  live table = data_table.table(@rows, row => "{row.number}", @columns, is_paged: false)

  <section class="card stack shares">
    <hgroup>
      <h2>"Check the bottles"</h2>
      <p>"If one holds less than it says here, correct it before you pour."</p>
    </hgroup>
    <data_table.Table table={@table} label="Shares" empty="No bottles were filled.">
      view cell(row, field) {
        match field {
          "number" => <BottleName number={row.number}/>
          "pour" => <strong>{row.pour}</strong>
          "actions" => <button
            class="ghost icon small"
            aria-label="Correct bottle {row.number}"
            on.click={@correcting = row}
          >
            <Icon name={icons.pencil}/>
          </button>
          else => "{@table.cell_text(row, field)}"
        }
      }
    </data_table.Table>
  </section>
  if @correcting is some(row) and notes.storm.reading_at(row.time) is some(reading) {
    <CorrectionDialog name="bottle {row.number}" reading={reading} on.close={@correcting = none}/>
  }
}
