import ../notebook
import ../rules/outing { MixtureSize }
import ../words
import ./number_field { NumberField }

// The lab's volume, which can be set before the storm and changed on the plan.
pub view WantedField() {
  var is_out_of_range = false

  fn want(typed: MixtureSize?) {
    @is_out_of_range = typed is none
    if typed is some(wanted) { notebook.revise(it => it.wanted = wanted) }
  }

  <NumberField
    label="The lab wants (mL)"
    number={notebook.notes.wanted}
    on.change={want(MixtureSize.of(value))}
  />
  if @is_out_of_range {
    <p class="alert danger" role="alert">{words.wanted_range}</p>
  }
}
