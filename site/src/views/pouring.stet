// Leads the technician through the pours, one at a time.
import ../notebook
import ../rules/round { Round }
import ../rules/spare { Letter }
import ../rules/step { Step }
import ../rules/storm { Storm }
import ../words
import ./amount { Amount }
import ./crate_view { CrateView, Level, SpareLevel, logged_levels, logged_spares }
import ./jug { Jug }
import ./mishaps { offer_clean_jug, offer_to_go_back }
import ./shortage_dialog { ShortageDialog }

fn level(holds: Int, pour: Int, is_taken: Bool) -> Level {
  if pour == 0 {
    Level { holds, caption: "–" }
  } else if is_taken {
    Level { holds: holds - pour, caption: "✓" }
  } else {
    Level { holds, pour, caption: "{pour}" }
  }
}

fn levels(storm: Storm, round: Round) -> (List<Level>, List<SpareLevel>) {
  var bottles = logged_levels(storm)[..storm.bottles_used()].map(it => level(it.holds, 0, false))
  var spares =
    logged_spares(storm).map(it => SpareLevel { ..it, level: level(it.level.holds, 0, false) })
  taken = round.steps_taken().size
  for at, step in round.steps() {
    number = step.source.vessel.number() else continue
    (holds, pour) = (step.levels(), step.split())
    bottles[number - 1] = level(holds.bottle, pour.bottle, at < taken)
    spare = step.source.spare else continue
    spares[spare.letter].level = level(holds.spare, pour.spare, at < taken)
  }

  (bottles, spares)
}

pub view Pouring(storm: Storm, round: Round, step: Step) {
  var seen: Step? = none
  var found_short: Step? = none

  // Nobody pours this fast, so an earlier press is a double tap, which would pass over a bottle.
  task let_it_be_seen {
    restart on step

    await sleep(700ms)
    @seen = step
  }

  fn finish() {
    poured = @seen else return
    notebook.change(it => it.finish_step(poured))
  }

  (bottles, spares) = levels(storm, round)

  <section class="card stack">
    <div class="bench">
      <Instruction step={step}/>
      <Jug round={round}/>
      <div class="actions">
        <button class="primary large" autofocus on.click={finish()}>"Poured"</button>
        <button on.click={await offer_to_go_back(round)}>"Back"</button>
        if step.source.vessel is :bottle(_) {
          <button on.click={@found_short = step}>"This bottle is short"</button>
        }
        if round.in_jug() > 0 {
          <button on.click={await offer_clean_jug(round)}>"The jug spilled"</button>
        }
      </div>
    </div>
    <CrateView
      levels={bottles}
      spares={spares}
      size={storm.crate.size}
      current={step.source.vessel.number()}
    />
  </section>
  if @found_short == step and step.source.vessel is :bottle(number) {
    <ShortageDialog round={round} step={step} number={number} on.close={@found_short = none}/>
  }
}

fn advice(left: Int) -> Text {
  rest = if left == 0 { "This takes all of it." } else { "About {words.ml(left)} will be left." }
  "Shake it first, so that the silt goes too. {rest}"
}

view Instruction(step: Step) {
  left = step.remainder().bottle

  <div class="headline" aria-live="polite">
    match step.source.vessel {
      :bottle(number) if step.source.spare is some(spare) => <PairInstruction
        step={step}
        number={number}
        letter={spare.letter}
      />
      :bottle(number) => {
        <h2>"From bottle {number}, measure"</h2>
        <Amount milliliters={step.amount}/>
        <p>{advice(left)}</p>
      }
      :jug => {
        <h2>"From the jug, pour off"</h2>
        <Amount milliliters={-step.change()}/>
        <p>
          "Swirl it well first, so that every share shrinks alike. Keep {words.ml(step.amount)}."
        </p>
      }
    }
  </div>
}

view PairInstruction(step: Step, number: Int, letter: Letter) {
  (pour, left, spare) = (step.split(), step.remainder(), words.spare_in_sentence(letter))

  if step.takes_from_both() {
    <p class="check-both">"Check both levels before adding either to the jug."</p>
  }
  if pour.bottle > 0 {
    <h2>"From bottle {number}, measure"</h2>
    <Amount milliliters={pour.bottle}/>
    <p>{advice(left.bottle)}</p>
  }
  if pour.spare > 0 {
    <h2>
      if pour.bottle > 0 { "Then from {spare}, measure" } else { "From {spare}, measure" }
    </h2>
    <Amount milliliters={pour.spare}/>
    <p>{advice(left.spare)}</p>
  }
  if pour.spare == 0 { <p>"Take none from {spare}."</p> }
  if pour.bottle == 0 {
    why = if left.bottle == 0 { "is empty" } else { "has less than one mark" }
    <p>"Take none from bottle {number}, which {why}."</p>
  }
}
