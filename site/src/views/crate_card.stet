// Where the crate is described, with the timetable that follows from it.
import ../notebook
import ../rules/crate { Crate }
import ../rules/storm { Refusal }
import ../words
import ./wanted_field { WantedField }

pub view CrateCard() {
  var problem = ""
  live crate = notebook.notes.storm.crate

  fn change(changed: Crate) {
    @problem = ""
    notebook.revise(it => it.storm.change_crate(changed)) catch Refusal(refusal) {
      @problem = words.refusal(refusal)
    }
  }

  <section class="card stack">
    <hgroup>
      <h2>"The crate"</h2>
      <p>"Number the bottles from 1, and fill them in that order."</p>
    </hgroup>
    <div class="fields">
      <label>
        "Bottles"
        <input
          inputmode="numeric"
          value={@crate.count}
          on.change={change(Crate { ..@crate, count: value })}
        />
      </label>
      <label>
        "Each holds (mL)"
        <input
          inputmode="numeric"
          value={@crate.size}
          on.change={change(Crate { ..@crate, size: value })}
        />
      </label>
      <label>
        "First wait (min)"
        <input
          inputmode="numeric"
          value={@crate.first_wait}
          on.change={change(Crate { ..@crate, first_wait: value })}
        />
      </label>
    </div>
    <div class="fields">
      <WantedField/>
      <label>
        "Spares"
        <input
          inputmode="numeric"
          value={@crate.spares}
          on.change={change(Crate { ..@crate, spares: value })}
        />
      </label>
    </div>
    <small class="muted">
      "Spares are extra bottles of the same size, lettered from A. You're asked to fill one when a "
      "bottle may not hold its share of what the lab wants."
    </small>
    if not @problem.is_empty() { <p class="alert danger" role="alert">{@problem}</p> }
    <Timetable crate={@crate}/>
  </section>
}

view Timetable(crate: Crate) {
  times = crate.timetable(0, crate.count)
  reach = times[times.size - 1]

  <figure>
    <svg role="img" aria-label="When each bottle is called">
      <line class="grid-line" x1="0" x2="100%" y1="34" y2="34"/>
      for i, time in times key i {
        x = F64(100 * time) / F64(reach)
        <line class="mark tone-{(i + 1) % 5}" x1="{x}%" x2="{x}%" y1="6" y2="26"/>
      }
      <text x="0" y="52">"First bottle"</text>
      <text x="100%" y="52" text-anchor="end">{words.length(reach)}</text>
    </svg>
    <figcaption>
      <strong>"These bottles last {words.length(reach)}. "</strong>
      "The wait doubles when half are left, again at a quarter, and so on, up to "
      "{words.length(crate.wait(1))}. If the rain stops sooner, you just use fewer."
    </figcaption>
  </figure>
}
