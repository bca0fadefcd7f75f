import widgets/dialog
import ../navigation
import ../notebook

action offer_new_storm() {
  skip if running

  seen = copy notebook.current
  is_sure = await dialog.confirm(
    "Clear this storm?",
    detail: "Its log and its record are erased. The flow table and the crate's settings are kept.",
    accept: "Clear it",
    is_destructive: true,
  )
  if not is_sure { return }
  notebook.change(it => it.clear_storm(seen))
  if notebook.notes.storm.readings.is_empty() { navigation.go_to(:setup) }
}

pub view NewStormButton() {
  <button on.click={offer_new_storm()}>"Start a new storm"</button>
}
