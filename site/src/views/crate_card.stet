// Where the crate is described, with the timetable that follows from it.
import ../clock
import ../notebook
import ../rules/crate { BottleCount, BottleSize, Crate, SpareCount, WaitMinutes }
import ../rules/storm { Refusal }
import ../words
import ./mixture_fields { MixtureFields }
import ./number_field { NumberField }

table Setting | label: Str         | range: Str {
  count       | "Bottles"          | words.count_range
  spares      | "Spares"           | words.spares_range
  size        | "Each holds (mL)"  | words.size_range
  first_wait  | "First wait (min)" | words.wait_range
}

const setting_rows = [[Setting.count, :spares], [Setting.size, :first_wait]]

fn Setting.number_in(self, crate: Crate) -> Int {
  match self {
    :count => crate.count
    :spares => crate.spares
    :size => crate.size
    :first_wait => crate.first_wait
  }
}

// This is none if the number is out of range.
fn Setting.changed_to(self, number: Int, crate: Crate) -> Crate? {
  match self {
    :count => Crate { ..crate, count: try BottleCount.of(number) }
    :spares => Crate { ..crate, spares: try SpareCount.of(number) }
    :size => Crate { ..crate, size: try BottleSize.of(number) }
    :first_wait => Crate { ..crate, first_wait: try WaitMinutes.of(number) }
  }
}

pub view CrateCard() {
  var problem = ""
  live crate = notebook.notes.storm.crate

  fn change(setting: Setting, number: Int) {
    changed = setting.changed_to(number, @crate) else {
      @problem = setting.range
      return
    }

    @problem = ""
    now = clock.read()
    notebook.revise(it => it.storm.change_crate(changed, now)) catch Refusal(refusal) {
      @problem = words.refusal(refusal)
    }
  }

  <section class="card stack">
    <hgroup>
      <h2>"The crate"</h2>
      <p>"Number the bottles from 1, and fill them in that order."</p>
    </hgroup>
    for i, row in setting_rows key i {
      <div class="fields">
        for setting in row {
          <NumberField
            label={setting.label}
            number={setting.number_in(@crate)}
            on.change={change(setting, value)}
          />
        }
      </div>
    }
    if not @problem.is_empty() { <p class="alert danger" role="alert">{@problem}</p> }
    <small class="muted">
      "Spares are extra bottles of the same size, lettered from A. You're asked to fill one when a "
      "bottle may not hold its share of what the lab wants."
    </small>
    <MixtureFields/>
    <Timetable crate={@crate}/>
  </section>
}

view Timetable(crate: Crate) {
  times = crate.timetable(0, crate.count)
  reach = times[times.size - 1]

  <figure>
    <svg role="img" aria-label="When each bottle is called">
      <line class="grid-line" x1="0" x2="100%" y1="34" y2="34"/>
      for i, time in times key i {
        x = F64(100 * time) / F64(reach)
        <line class="mark tone-{(i + 1) % 5}" x1="{x}%" x2="{x}%" y1="6" y2="26"/>
      }
      <text x="0" y="52">"First bottle"</text>
      <text x="100%" y="52" text-anchor="end">{words.length(reach)}</text>
    </svg>
    <figcaption>
      <strong>"These bottles last {words.length(reach)}. "</strong>
      "The wait doubles when half are left, again at a quarter, and so on, up to "
      "{words.length(crate.wait(1))}. If the rain stops sooner, you just use fewer."
    </figcaption>
  </figure>
}
