// Takes any whole number, and goes back to `number` if the handler turns it down.
pub view NumberField(label: Str, number: Int, on.change: Int) {
  <label>{label}<input inputmode="numeric" value={number} on.change={on.change(value)}/></label>
}
