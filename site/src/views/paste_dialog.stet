import widgets/dialog
import ../notebook
import ../rules/pasted_rating { Problem, read_rating }

fn explain(problem: Problem) -> Text {
  match problem {
    :unreadable(line) => "Line {line} should be just a depth and a flow, such as 12.5 1200."
    :conflicting(line) => "Line {line} repeats a depth, or has deeper water flowing less."
    :too_few_rows => "The table needs at least two rows, and some flow."
    :flow_first =>
      "The depth must come first, but this heading has the flow first. Swap the columns."
  }
}

pub view PasteDialog(on.close) {
  var text = ""
  var problem = ""

  fn replace_table() {
    rating = read_rating(@text) catch e {
      @problem = explain(e)
      return
    }

    notebook.revise(it => it.rating = rating)
    on.close()
  }

  <dialog.AlertDialog aria-label="Paste a table" on.close={on.close()}>
    <form on.submit={replace_table()}>
      <h2>"Paste a table"</h2>
      <label>
        "A depth and a flow on each line"
        <textarea rows="8" placeholder="5  2.5\n10  11\n15  25" value={edit @text}></textarea>
      </label>
      if not @problem.is_empty() { <p class="alert danger" role="alert">{@problem}</p> }
      <footer>
        <button type="button" on.click={on.close()}>"Cancel"</button>
        <button class="primary">"Use this table"</button>
      </footer>
    </form>
  </dialog.AlertDialog>
}
