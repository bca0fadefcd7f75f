// Ends the storm, either now, with a last depth, or back at the latest reading.
import editing { Draft }
import widgets/dialog
import ../clock
import ../navigation
import ../notebook
import ../rules/gaps { would_make_long_gap }
import ../rules/measures { Depth }
import ../rules/storm { Refusal }
import ../words
import ./depth_field { DepthField }

pub view EndDialog(last_read: Int, on.close) {
  var depth = Draft<Depth>.blank()
  var problem = ""

  fn end(last_depth: Depth?) {
    now = clock.read()
    notebook.revise(it => {
      if last_depth is some(typed) { it.storm.log(now, typed, none) }
      it.storm.end()
    }) catch Refusal(refusal) {
      @problem = words.refusal(refusal)
      return
    }

    navigation.go_to(:mix)
  }

  <dialog.Dialog aria-label="Ending the storm" on.close={on.close()}>
    <form on.submit={end(@depth.value())}>
      <h2>"Has the runoff died down?"</h2>
      <p>"One last depth closes the last bottle's period. If the rain returns, you can resume."</p>
      if would_make_long_gap(notebook.notes.storm, clock.now) {
        <p class="alert warning gap">
          "The last reading was {words.length(clock.now - last_read)} ago, so a depth logged now would "
          "make a long gap, which could outweigh the rest of the storm. To avoid that, use “End at "
          "the last reading”."
        </p>
      }
      <DepthField label="Last depth" depth={edit @depth}/>
      if not @problem.is_empty() { <p class="alert danger" role="alert">{@problem}</p> }
      <p class="muted">
        "Already left the outlet? "
        <button type="button" class="link" on.click={end(none)}>"End at the last reading"</button>
        ", which was at {words.time(last_read, clock.now)}."
      </p>
      <footer>
        <button type="button" on.click={on.close()}>"Keep sampling"</button>
        <button class="primary">"Log it and end"</button>
      </footer>
    </form>
  </dialog.Dialog>
}
