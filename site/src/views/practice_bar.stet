// Stands in for the weather during a practice.
import icons { Icon }
import widgets/dialog
import ../clock
import ../navigation
import ../notebook
import ../rules/practice { Practice }
import ../words

fn jump_to_call() {
  real_time = clock.read_real()
  notebook.change_practice(it => _ = it.jump_to_call(real_time))
}

action play_the_rest() {
  skip if running

  while notebook.practice is not none and not notebook.notes.storm.has_ended {
    real_time = clock.read_real()
    notebook.change_practice(it => it.play_call(real_time))
    await sleep(400ms)
  }
}

pub action offer_to_leave() {
  skip if running

  is_sure = await dialog.confirm(
    "Leave the practice?",
    detail: "Its storm is erased, with any table or settings that you entered during it. "
      + "What you had set up before it is kept.",
    accept: "Leave it",
    is_destructive: true,
  )
  if not is_sure { return }
  play_the_rest.stop()
  notebook.leave_practice()
  navigation.go_to(:setup)
}

pub view PracticeBar(practice: Practice) {
  notes = practice.outing.notes

  <aside class="practice spread" aria-label="Practice">
    if notes.storm.has_ended {
      <p>"This is only a practice."</p>
    } else {
      <p>
        "The practice gauge reads "
        <strong class="gauge">
          "{words.depth(practice.gauge(clock.now))} {notes.units.depth}"
        </strong>
      </p>
    }
    <div class="row">
      if not notes.storm.has_ended {
        <button class="small" on.click={jump_to_call()}>
          <Icon name={icons.skip_forward}/>"Next call"
        </button>
        <button class="small" disabled={play_the_rest.running} on.click={play_the_rest()}>
          <Icon name={icons.play}/>
          "Play the rest"
        </button>
      }
      <button class="small ghost" on.click={offer_to_leave()}>"Leave practice"</button>
    </div>
  </aside>
}
