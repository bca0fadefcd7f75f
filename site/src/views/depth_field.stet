import ../notebook
import ../rules/measures { Depth }
import ../words

// Shows the flow as the depth is typed, so that a slipped digit is noticed before it's logged.
pub view DepthField(label: Str, edit depth: Depth?, on.typing) {
  (rating, units) = (notebook.notes.rating, notebook.notes.units)

  <label>
    "{label} ({units.depth})"
    <input
      aria-label="{label} ({units.depth})"
      inputmode="decimal"
      autocomplete="off"
      required
      value={edit @depth}
      on.input={on.typing()}
    />
    if @depth is some(typed) {
      flow = "{words.flow(rating.flow_at(typed))} {units.flow}"
      if rating.is_exceeded_by(typed) {
        <small class="warning">"Above the table, so taken as {flow}."</small>
      } else {
        <small>"That's {flow}."</small>
      }
    } else {
      <small>"Read it off the gauge."</small>
    }
  </label>
}
