// Takes a depth, and with it the next bottle if one was filled.
import editing { Draft }
import ../clock
import ../notebook
import ../rules/calls { Errand }
import ../rules/entry { Entry, log_entry }
import ../rules/measures { Depth, Milliliters }
import ../rules/storm { Refusal, Storm }
import ../words
import ./depth_field { DepthField }

// `errand` is the one at hand, if any.
pub view ReadingForm(storm: Storm, errand: Errand?, edit entry: Entry) {
  var depth = Draft<Depth>.blank()
  var holds: Milliliters? = none
  var problem = ""
  var times_used = 0
  live has_bottle = @entry.offer(storm) is not none
  live number = storm.bottles_used() + 1

  task follow_call {
    restart on errand

    @entry.follow(errand, clock.now)
  }

  fn choose(bottle: Int?) {
    now = clock.read()
    @entry.choose(bottle, now)
  }

  fn log() {
    typed = @depth.value() else return
    (offered, filled, now) = (@entry.offer(storm), @holds, clock.read())
    notebook.revise(
      it => log_entry(edit it.storm, offered, now, typed, filled)
    ) catch Refusal(refusal) {
      @problem = words.refusal(refusal)
      return
    }

    (@depth, @holds, @entry, @problem) = (Draft<Depth>.blank(), none, Entry(errand), "")
    @times_used += 1
  }

  // A fresh form for each reading puts a phone's keyboard away, and isn't marked as incomplete.
  <form key={@times_used} on.submit={log()}>
    if storm.bottles_left() > 0 {
      <div class="segmented" role="group" aria-label="What to log">
        <button type="button" aria-pressed={@has_bottle} on.click={choose(@number)}>
          "With bottle {@number}"
        </button>
        <button type="button" aria-pressed={not @has_bottle} on.click={choose(none)}>
          "Depth only"
        </button>
      </div>
    }
    <div class="fields">
      <DepthField
        label="Water depth"
        depth={edit @depth}
        on.typing={@entry.note_typing(not @depth.text().is_empty(), storm)}
      />
      if @has_bottle {
        <label>
          "In the bottle (mL)"
          <input
            aria-label="In the bottle (mL)"
            inputmode="numeric"
            autocomplete="off"
            placeholder="Full"
            value={edit @holds}
          />
          <small>"Full is {words.ml(storm.crate.size)}."</small>
        </label>
      }
    </div>
    if not @problem.is_empty() { <p class="alert danger" role="alert">{@problem}</p> }
    <button class="primary large">
      if @has_bottle { "Log bottle {@number}" } else { "Log the depth" }
    </button>
  </form>
}
