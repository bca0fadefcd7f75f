import ../notebook
import ../words

// A depth above the table understates the peak, which is where the largest shares are.
pub view TableWarning() {
  notes = notebook.notes
  deepest = notes.storm.readings.map(reading => reading.depth).max() else return

  if notes.rating.is_exceeded_by(deepest) {
    <p class="alert warning">
      "The water reached {words.depth(deepest)} {notes.units.depth}, which is above the flow table, "
      "so it counts as the top row's flow. Add a deeper row under Set up, or correct the reading."
    </p>
  }
}
