// The screen that's open during the storm.
import ../navigation
import ../notebook
import ./call_card { CallCard }

pub view Sampling() {
  if not notebook.notes.rating.is_usable() {
    <section class="card empty">
      <h2>"The flow table comes first"</h2>
      <p>"Each depth is turned into a flow, and that takes a table of at least two rows."</p>
      <button class="primary" on.click={navigation.go_to(:setup)}>"Enter the table"</button>
    </section>
    return
  }

  <div class="screen">
    <div class="pair lopsided">
      <CallCard storm={notebook.notes.storm}/>
    </div>
  </div>
}
