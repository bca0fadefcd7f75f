// Where the crate is described, with the timetable that follows from it.
import ../clock
import ../notebook
import ../rules/crate { BottleCount, BottleSize, Crate, SpareCount, WaitMinutes }
import ../rules/storm { Refusal }
import ../words
import ./mixture_fields { MixtureFields }
import ./number_field { NumberField }

pub view CrateCard() {
  var problem = ""
  live crate = notebook.notes.storm.crate

  // `typed` is none if its number is out of range.
  fn change(typed: Crate?, range: Str) {
    @problem = if typed is none { range } else { "" }
    changed = typed else return
    now = clock.read()
    notebook.revise(it => it.storm.change_crate(changed, now)) catch Refusal(refusal) {
      @problem = words.refusal(refusal)
    }
  }

  <section class="card stack">
    <hgroup>
      <h2>"The crate"</h2>
      <p>"Number the bottles from 1, and fill them in that order."</p>
    </hgroup>
    <div class="fields">
      <NumberField
        label="Bottles"
        number={@crate.count}
        on.change={change(
          BottleCount.of(value).map(count => Crate { ..@crate, count }),
          words.count_range,
        )}
      />
      <NumberField
        label="Spares"
        number={@crate.spares}
        on.change={change(
          SpareCount.of(value).map(spares => Crate { ..@crate, spares }),
          words.spares_range,
        )}
      />
    </div>
    <div class="fields">
      <NumberField
        label="Each holds (mL)"
        number={@crate.size}
        on.change={change(
          BottleSize.of(value).map(size => Crate { ..@crate, size }),
          words.size_range,
        )}
      />
      <NumberField
        label="First wait (min)"
        number={@crate.first_wait}
        on.change={change(
          WaitMinutes.of(value).map(first_wait => Crate { ..@crate, first_wait }),
          words.wait_range,
        )}
      />
    </div>
    if not @problem.is_empty() { <p class="alert danger" role="alert">{@problem}</p> }
    <small class="muted">
      "Spares are extra bottles of the same size, lettered from A. You're asked to fill one when a "
      "bottle may not hold its share of what the lab wants."
    </small>
    <MixtureFields/>
    <Timetable crate={@crate}/>
  </section>
}

view Timetable(crate: Crate) {
  times = crate.timetable(0, crate.count)
  reach = times[times.size - 1]

  <figure>
    <svg role="img" aria-label="When each bottle is called">
      <line class="grid-line" x1="0" x2="100%" y1="34" y2="34"/>
      for i, time in times key i {
        x = F64(100 * time) / F64(reach)
        <line class="mark tone-{(i + 1) % 5}" x1="{x}%" x2="{x}%" y1="6" y2="26"/>
      }
      <text x="0" y="52">"First bottle"</text>
      <text x="100%" y="52" text-anchor="end">{words.length(reach)}</text>
    </svg>
    <figcaption>
      <strong>"These bottles last {words.length(reach)}. "</strong>
      "The wait doubles when half are left, again at a quarter, and so on, up to "
      "{words.length(crate.wait(1))}. If the rain stops sooner, you just use fewer."
    </figcaption>
  </figure>
}
