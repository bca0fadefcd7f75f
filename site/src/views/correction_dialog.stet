// Corrects or removes one reading.
import widgets/dialog
import ../clock
import ../notebook
import ../rules/measures { Depth, Milliliters, Time }
import ../rules/storm { Bottle, Reading, Refusal, Storm }
import ../words
import ./depth_field { DepthField }

pub view CorrectionDialog(name: Str, reading: Reading, on.close) {
  var opened_with = reading
  var moment: Moment? = Moment.from_seconds(reading.time)
  var depth: Depth? = reading.depth
  var holds: Milliliters? = reading.held()
  var is_left_out = reading.bottle?.is_left_out else false
  var problem = ""

  fn apply(change: pure fn(edit Storm) fails Refusal) {
    notebook.revise(it => change(edit it.storm)) catch Refusal(refusal) {
      @problem = words.refusal(refusal)
      return
    }

    on.close()
  }

  fn save() {
    seconds = (@moment else return).seconds()
    if seconds < 0 or seconds > max(clock.read(), reading.time) {
      @problem = "Check the date and time. A reading can't be in the future."
      return
    }

    level = @holds else return
    seen = @opened_with
    loss = if level == 0 { seen.bottle?.loss } else { none }
    bottle = seen.bottle.map(it => Bottle { ..it, holds: level, is_left_out: @is_left_out, loss })
    corrected = Reading { time: seconds, depth: @depth else return, bottle }
    apply(storm => storm.correct(seen, corrected))
  }

  fn remove() {
    logged_at = reading.time
    if await dialog.confirm(
      "Remove {name} from the log?",
      accept: "Remove it",
      is_destructive: true,
    ) {
      apply(storm => storm.remove(logged_at))
    }
  }

  <dialog.Dialog aria-label="Correction" on.close={on.close()}>
    <form on.submit={save()}>
      <h2>"Correct {name}"</h2>
      if reading.bottle is not none {
        <label>
          "It holds (mL)"
          <input aria-label="It holds (mL)" inputmode="numeric" required value={edit @holds}/>
          <small>"Enter 0 if it was spilled or broken. Its neighbors then share its period."</small>
        </label>
        <label>
          <input type="checkbox" checked={edit @is_left_out}/>"Leave it out of the mixture"
        </label>
      }
      <DepthField label="Depth" depth={edit @depth}/>
      <label>"Read at"<input type="datetime-local" step="1" required value={edit @moment}/></label>
      if not @problem.is_empty() { <p class="alert danger" role="alert">{@problem}</p> }
      <footer>
        if notebook.notes.storm.can_remove(reading) {
          <button type="button" class="ghost danger" on.click={await remove()}>"Remove"</button>
        }
        <button type="button" on.click={on.close()}>"Cancel"</button>
        <button class="primary">"Save"</button>
      </footer>
    </form>
  </dialog.Dialog>
}
