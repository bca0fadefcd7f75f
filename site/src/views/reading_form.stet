// Takes a depth, and with it the next bottle if one was filled.
import ../clock
import ../notebook
import ../rules/measures { Depth, Milliliters }
import ../rules/storm { Refusal, Storm }
import ../words
import ./depth_field { DepthField }

pub view ReadingForm(storm: Storm, is_bottle_due: Bool) {
  var depth: Depth? = none
  var holds: Milliliters? = none
  var problem = ""

  // The choice follows the call until the technician makes it or starts typing. Otherwise a call
  // that came while she typed a depth would log a bottle that she never filled.
  var chose_bottle: Bool? = none
  live has_bottle = storm.bottles_left() > 0 and (@chose_bottle else is_bottle_due)
  live number = storm.bottles_used() + 1

  // A choice that was made and then abandoned shouldn't outlast the call that it was made for.
  task follow_call {
    restart on is_bottle_due

    if @depth is none { @chose_bottle = none }
  }

  fn log() {
    typed = @depth else return
    filled: Milliliters? = if @has_bottle { @holds else storm.crate.size } else { none }
    now = clock.read()
    notebook.revise(it => it.storm.log(now, typed, filled)) catch Refusal(refusal) {
      @problem = words.refusal(refusal)
      return
    }

    (@depth, @holds, @chose_bottle, @problem) = (none, none, none, "")
  }

  // A fresh form for each reading puts a phone's keyboard away, and isn't marked as incomplete.
  <form key={storm.readings.size} on.submit={log()}>
    if storm.bottles_left() > 0 {
      <div class="segmented" role="group" aria-label="What to log">
        <button type="button" aria-pressed={@has_bottle} on.click={@chose_bottle = true}>
          "With bottle {@number}"
        </button>
        <button type="button" aria-pressed={not @has_bottle} on.click={@chose_bottle = false}>
          "Depth only"
        </button>
      </div>
    }
    <div class="fields">
      <DepthField label="Water depth" depth={edit @depth} on.typing={@chose_bottle = @has_bottle}/>
      if @has_bottle {
        <label>
          "In the bottle (mL)"
          <input
            aria-label="In the bottle (mL)"
            inputmode="numeric"
            autocomplete="off"
            placeholder="Full"
            value={edit @holds}
          />
          <small>"Full is {words.ml(storm.crate.size)}."</small>
        </label>
      }
    </div>
    if not @problem.is_empty() { <p class="alert danger" role="alert">{@problem}</p> }
    <button class="primary large">
      if @has_bottle { "Log bottle {@number}" } else { "Log the depth" }
    </button>
  </form>
}
