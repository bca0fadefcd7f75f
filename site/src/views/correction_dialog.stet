// Corrects or removes one reading.
import editing { Draft }
import widgets/dialog
import ../clock
import ../notebook
import ../rules/measures { Depth, Milliliters, Time }
import ../rules/spare { Levels }
import ../rules/storm { Bottle, Reading, Refusal, Storm }
import ../words
import ./depth_field { DepthField }

pub view CorrectionDialog(name: Str, reading: Reading, on.close) {
  var opened_with = reading
  var moment: Moment? = Moment.from_seconds(reading.time)
  var depth = Draft.of(reading.depth)
  var holds: Milliliters? = reading.bottle_holds()
  var in_spare: Milliliters? = reading.spare()?.holds else 0
  var is_left_out = reading.bottle?.is_left_out else false
  var problem = ""

  fn apply(change: pure fn(edit Storm) fails Refusal) {
    notebook.revise(it => change(edit it.storm)) catch Refusal(refusal) {
      @problem = words.refusal(refusal)
      return
    }

    on.close()
  }

  fn save() {
    seconds = (@moment else return).seconds()
    if seconds < 0 or seconds > max(clock.read(), reading.time) {
      @problem = "Check the date and time. A reading can't be in the future."
      return
    }

    levels = Levels { bottle: @holds else return, spare: @in_spare else return }
    seen = @opened_with
    loss = if levels.combined() == 0 { seen.bottle?.loss } else { none }
    bottle =
      seen.bottle.map(it => Bottle { ..it.with_levels(levels, loss), is_left_out: @is_left_out })
    corrected = Reading { time: seconds, depth: @depth.value() else return, bottle }
    apply(storm => storm.correct(seen, corrected))
  }

  fn remove() {
    logged_at = reading.time
    if await dialog.confirm(
      "Remove {name} from the log?",
      accept: "Remove it",
      is_destructive: true,
    ) {
      apply(storm => storm.remove(logged_at))
    }
  }

  <dialog.Dialog aria-label="Correction" on.close={on.close()}>
    <form on.submit={save()}>
      <h2>"Correct {name}"</h2>
      if reading.bottle is not none {
        <label>
          "It holds (mL)"
          <input aria-label="It holds (mL)" inputmode="numeric" required value={edit @holds}/>
          <small>
            "Enter 0 if it was spilled or broken. "
            if @opened_with.spare() is none {
              "Its neighbors then share its period."
            } else {
              "Its spare then stands for its period."
            }
          </small>
        </label>
        if @opened_with.letter() is some(letter) {
          label = "{words.spare_name(letter)} holds (mL)"
          <label>
            {label}
            <input aria-label={label} inputmode="numeric" required value={edit @in_spare}/>
            <small>"Enter 0 to free it. If the bottle is left out, so is this."</small>
          </label>
        }
        <label>
          <input type="checkbox" checked={edit @is_left_out}/>"Leave it out of the mixture"
        </label>
      }
      <DepthField label="Depth" depth={edit @depth}/>
      <label>"Read at"<input type="datetime-local" step="1" required value={edit @moment}/></label>
      if not @problem.is_empty() { <p class="alert danger" role="alert">{@problem}</p> }
      <footer>
        if notebook.notes.storm.can_remove(reading) {
          <button type="button" class="ghost danger" on.click={await remove()}>"Remove"</button>
        }
        <button type="button" on.click={on.close()}>"Cancel"</button>
        <button class="primary">"Save"</button>
      </footer>
    </form>
  </dialog.Dialog>
}
