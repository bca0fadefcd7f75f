// The first screen, for what can be settled before the rain.
import ../navigation
import ../notebook
import ./crate_card { CrateCard }
import ./rating_card { RatingCard }
import ./welcome { Welcome }

pub view Setup() {
  <div class="screen">
    if notebook.practice is none and notebook.notes.storm.readings.is_empty() { <Welcome/> }
    if notebook.is_pouring {
      <p class="alert">"The table and the crate are locked, since pouring has begun."</p>
    }
    <div class="pair">
      <fieldset disabled={notebook.is_pouring}><RatingCard/></fieldset>
      <div class="screen">
        <fieldset disabled={notebook.is_pouring}><CrateCard/></fieldset>
        <StartCard/>
      </div>
    </div>
  </div>
}

view StartCard() {
  is_ready = notebook.notes.rating.is_usable()

  <section class="card stack">
    <label>
      "Outlet's name, for the record"
      <input
        placeholder="Such as Outfall 14, Alder Street"
        value={notebook.current.site}
        on.input={notebook.change(it => it.site = copy value)}
      />
    </label>
    <button class="primary large" disabled={not is_ready} on.click={navigation.go_to(:sample)}>
      "Go to sampling"
    </button>
    <small class="muted">
      if is_ready {
        "Nothing is timed until you log the first reading."
      } else {
        "The flow table needs at least two rows first, with some flow."
      }
    </small>
  </section>
}

pub view TableNeeded() {
  <section class="card empty">
    <h2>"The flow table comes first"</h2>
    <p>"Each depth is turned into a flow, and that takes a table of at least two rows."</p>
    <button class="primary" on.click={navigation.go_to(:setup)}>"Enter the table"</button>
  </section>
}
