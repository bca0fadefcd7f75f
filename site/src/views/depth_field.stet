import browser
import ../notebook
import ../rules/measures { Depth }
import ../words

// A tied field gives just none for an entry that isn't a depth, so this looks at its text.
pub fn has_extra_decimals(typing: EventHandle) -> Bool {
  field = browser.event_of(typing)?.target?.as<HTMLInputElement>() else return false
  text = field.value.replace(",", ".")
  (_, some(decimals)) = text.trim().cut_last('.') else return false
  decimals.size > 2 and decimals.bytes[2..].any(byte => byte is '1'..='9')
}

// Shows the flow as the depth is typed, so that a slipped digit is noticed before it's logged.
pub view DepthField(label: Str, edit depth: Depth?, on.typing) {
  var is_too_fine = false
  (rating, units) = (notebook.notes.rating, notebook.notes.units)

  <label>
    "{label} ({units.depth})"
    <input
      aria-label="{label} ({units.depth})"
      inputmode="decimal"
      autocomplete="off"
      required
      value={edit @depth}
      on.input={
        @is_too_fine = has_extra_decimals(event.handle)
        on.typing()
      }
    />
    if @depth is some(typed) {
      flow = "{words.flow(rating.flow_at(typed))} {units.flow}"
      if rating.is_exceeded_by(typed) {
        <small class="warning">"Above the table, so taken as {flow}."</small>
      } else {
        <small>"That's {flow}."</small>
      }
    } else if @is_too_fine {
      <small class="danger" role="alert">{words.too_many_decimals}</small>
    } else {
      <small>"Read it off the gauge."</small>
    }
  </label>
}
