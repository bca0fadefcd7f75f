import ../notebook
import ../rules/marks { all_marks }
import ../rules/outing { MixtureSize }
import ../words
import ./number_field { NumberField }

// The lab's volume and the cylinder's marks, which can be set before the storm and changed on the
// plan.
pub view MixtureFields() {
  var is_out_of_range = false

  fn want(typed: MixtureSize?) {
    @is_out_of_range = typed is none
    if typed is some(wanted) { notebook.revise(it => it.wanted = wanted) }
  }

  // The refusal goes as she types. If it went as she left, it would move a button mid-click.
  <div class="fields" on.input={@is_out_of_range = false}>
    <NumberField
      label="The lab wants (mL)"
      number={notebook.notes.wanted}
      on.change={want(MixtureSize.of(value))}
    />
    <label>
      "Cylinder's marks"
      <select value={notebook.notes.marks} on.change={notebook.revise(it => it.marks = value)}>
        for marks in all_marks { <option value={marks}>{words.ml(marks)}</option> }
      </select>
    </label>
  </div>
  if @is_out_of_range {
    <p class="alert danger" role="alert">{words.wanted_range}</p>
  }
}
