// Leads the technician through the pours, one at a time.
import ../notebook
import ../rules/round { Round, Step }
import ../rules/storm { Storm }
import ../words
import ./amount { Amount }
import ./crate_view { CrateView, Level, logged_levels }
import ./jug { Jug }
import ./mishaps { ShortageDialog, offer_clean_jug, offer_to_go_back }

fn levels(storm: Storm, round: Round) -> List<Level> {
  var found =
    logged_levels(storm)[..storm.bottles_used()].map(it => Level { ..it, pour: 0, caption: "–" })
  taken = round.steps_taken().size
  for at, step in round.steps() {
    number = step.source.vessel.number() else continue
    holds = step.source.holds
    found[number - 1] = if step.amount == 0 {
      Level { holds, caption: "–" }
    } else if at < taken {
      Level { holds: holds - step.amount, caption: "✓" }
    } else {
      Level { holds, pour: step.amount, caption: "{step.amount}" }
    }
  }

  found
}

pub view Pouring(storm: Storm, round: Round, step: Step) {
  var seen: Step? = none
  var found_short: Step? = none

  // Nobody pours this fast, so an earlier press is a double tap, which would pass over a bottle.
  task let_it_be_seen {
    restart on step

    await sleep(700ms)
    @seen = step
  }

  fn finish() {
    poured = @seen else return
    notebook.change(it => it.finish_step(poured))
  }

  <section class="card stack">
    <div class="bench">
      <Instruction step={step}/>
      <Jug round={round}/>
      <div class="actions">
        <button class="primary large" autofocus on.click={finish()}>"Poured"</button>
        <button on.click={await offer_to_go_back(round)}>"Back"</button>
        if step.source.vessel is :bottle(_) {
          <button on.click={@found_short = step}>"This bottle is short"</button>
        }
        if round.in_jug() > 0 {
          <button on.click={await offer_clean_jug(round)}>"The jug spilled"</button>
        }
      </div>
    </div>
    <CrateView
      levels={levels(storm, round)}
      spares={[]}
      size={storm.crate.size}
      current={step.source.vessel.number()}
    />
  </section>
  if @found_short == step and step.source.vessel is :bottle(number) {
    <ShortageDialog round={round} step={step} number={number} on.close={@found_short = none}/>
  }
}

view Instruction(step: Step) {
  left = step.source.holds - step.amount

  <div class="headline" aria-live="polite">
    match step.source.vessel {
      :bottle(number) => {
        <h2>"From bottle {number}, measure"</h2>
        <Amount milliliters={step.amount}/>
        <p>
          "Shake it first, so that the silt goes too. "
          if left == 0 { "This takes all of it." } else { "About {words.ml(left)} will be left." }
        </p>
      }
      :jug => {
        <h2>"From the jug, pour off"</h2>
        <Amount milliliters={left}/>
        <p>
          "Swirl it well first, so that every share shrinks alike. Keep {words.ml(step.amount)}."
        </p>
      }
    }
  </div>
}
