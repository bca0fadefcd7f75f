import widgets/dialog
import ../navigation
import ../notebook
import ./practice_bar

action offer_new_storm() {
  skip if running

  seen = copy notebook.current
  is_sure = await dialog.confirm(
    "Clear this storm?",
    detail: "Its log and its record are erased. The flow table and the crate's settings are kept.",
    accept: "Clear it",
    is_destructive: true,
  )
  if not is_sure { return }
  notebook.change(it => it.clear_storm(seen))
  if notebook.notes.storm.readings.is_empty() { navigation.go_to(:setup) }
}

// The storm after a practice is a real one, so it mustn't keep the practice's table or its clock.
fn start_anew() {
  if notebook.practice is none { offer_new_storm() } else { practice_bar.offer_to_leave() }
}

pub view NewStormButton() {
  <button on.click={start_anew()}>"Start a new storm"</button>
}
