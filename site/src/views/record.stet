// The finished mixture, and the record that goes with it to the lab.
import browser
import icons { Icon }
import extra/data_table
import ../notebook
import ../report { Pour }
import ../rules/round { Round }
import ../words
import ./amount { Amount }
import ./crate_view { BottleName }
import ./hydrograph { Hydrograph }
import ./jug { Jug }
import ./mishaps { offer_clean_jug, offer_to_go_back }
import ./new_storm { NewStormButton }

fn download(round: Round) {
  text = report.as_csv(notebook.current.site, notebook.notes, round)
  Files.download(File([text], report.file_name(notebook.notes)))
}

pub view Record(round: Round) {
  (site, notes, plan) = (notebook.current.site, notebook.notes, notebook.plan)
  caveats = report.caveats(notes, round)

  <div class="screen">
    <section class="card bench">
      <div class="headline">
        <h2>"The sample is mixed"</h2>
        <Amount milliliters={round.recipe.total}/>
        <p>"{report.coverage(notes, round)} Swirl it, cap it, label it and keep it cold."</p>
      </div>
      <Jug round={round}/>
      <div class="actions">
        <button class="primary large" on.click={download(round)}>
          <Icon name={icons.download}/>
          "Download the record"
        </button>
        <button on.click={await offer_to_go_back(round)}>"Back"</button>
        <button on.click={await offer_clean_jug(round)}>"The jug spilled"</button>
        <button on.click={Window.print()}>"Print"</button>
        <NewStormButton/>
      </div>
    </section>
    <section class="card stack record">
      <hgroup>
        <h2>
          if site.is_blank() { "The record" } else { {site} }
        </h2>
        <p>{words.dated_period(plan.whole)}</p>
        if report.cylinder(round) is some(sentence) { <p>{sentence}</p> }
      </hgroup>
      if not caveats.is_empty() {
        <ul class="alert warning caveats">
          for i, caveat in caveats key i { <li>{caveat}</li> }
        </ul>
      }
      <Hydrograph plan={plan} readings={notes.storm.readings} units={notes.units}/>
      <PourTable pours={report.pours(plan, round)}/>
    </section>
  </div>
}

view PourTable(pours: List<Pour>) {
  live columns = [
    data_table.column("number", "Step", has_data: false),
    data_table.column("period", "Stands for", sortable: false, width: 210, cell_class: "wrap"),
    data_table.column("share", "Share of flow", sortable: false, numeric: true),
    data_table.column("amount", "Poured", sortable: false, cell_class: "card-top"),
    data_table.column("in_jug", "In the jug", sortable: false),
  ]
  live table =
    data_table.table(pours, pour => "{pour.step} {pour.spare is none}", @columns, is_paged: false)

  <data_table.Table table={@table} label="Pours">
    view cell(pour, field) {
      match field {
        "number" => if pour.number is some(number) {
          <BottleName number={number} spare={pour.spare}/>
        } else {
          "Poured off"
        }
        "amount" => <strong>{words.ml(pour.amount)}</strong>
        "in_jug" => "{words.ml(pour.in_jug)}"
        else => "{@table.cell_text(pour, field)}"
      }
    }
  </data_table.Table>
}
