import ../notebook

// The lab's volume, which can be set before the storm and changed on the plan.
pub view WantedField() {
  <label>
    "The lab wants (mL)"
    <input
      inputmode="numeric"
      value={notebook.notes.wanted}
      on.change={notebook.revise(it => it.wanted = value)}
    />
  </label>
}
