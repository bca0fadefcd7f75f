import browser
import editing { Draft }
import ../notebook
import ../rules/measures { Depth }
import ../words

fn field_of(typing: EventHandle) -> HTMLInputElement? {
  browser.event_of(typing)?.target?.as<HTMLInputElement>()
}

pub fn text_of(typing: EventHandle) -> Text { field_of(typing)?.value else "" }

// Says whether text that didn't read as a depth was refused for its decimals.
pub fn has_third_decimal(typed: Str) -> Bool {
  text = typed.replace(",", ".")
  (_, some(decimals)) = text.trim().cut_last('.') else return false
  decimals.size > 2 and decimals.bytes[2..].any(byte => byte is '1'..='9')
}

fn stop_form_unless_valid(typing: EventHandle, depth: Draft<Depth>) {
  field = field_of(typing) else return
  objection = if has_third_decimal(depth.text()) {
    words.too_many_decimals
  } else {
    words.depth_range
  }

  field.set_custom_validity(if depth.value() is none { objection } else { "" })
}

// Shows the flow as the depth is typed, so that a slipped digit is noticed before it's logged. A
// draft keeps text that isn't a depth, where a plain var's field would lose it at the next tap.
pub view DepthField(label: Str, edit depth: Draft<Depth>, on.typing) {
  (rating, units) = (notebook.notes.rating, notebook.notes.units)

  <label>
    "{label} ({units.depth})"
    <input
      aria-label="{label} ({units.depth})"
      inputmode="decimal"
      autocomplete="off"
      required
      value={edit @depth}
      on.input={
        stop_form_unless_valid(event.handle, @depth)
        on.typing()
      }
    />
    if @depth.value() is some(typed) {
      flow = "{words.flow(rating.flow_at(typed))} {units.flow}"
      if rating.is_exceeded_by(typed) {
        <small class="warning">"Above the table, so taken as {flow}."</small>
      } else {
        <small>"That's {flow}."</small>
      }
    } else if has_third_decimal(@depth.text()) {
      <small class="danger" role="alert">{words.too_many_decimals}</small>
    } else {
      <small>"Read it off the gauge."</small>
    }
  </label>
}
