// The screen that's open during the storm.
import ../clock
import ../notebook
import ../rules/calls { forecast }
import ../rules/storm { Storm }
import ../words
import ./call_card { CallCard, EndedCard }
import ./crate_view { CrateView, logged_levels, logged_spares }
import ./hydrograph { Hydrograph }
import ./log_table { LogTable }
import ./table_warning { TableWarning }

const forecast_size = 3

pub view Sampling() {
  <div class="screen">
    <div class="pair lopsided">
      if notebook.notes.storm.has_ended {
        <EndedCard/>
      } else {
        <CallCard storm={notebook.notes.storm}/>
      }
      <StormSoFar storm={notebook.notes.storm}/>
    </div>
    <TableWarning/>
    <LogTable/>
  </div>
}

view StormSoFar(storm: Storm) {
  live upcoming: List<Int> = if storm.has_ended { [] } else { forecast(storm, clock.now) }
  (plan, units) = (notebook.plan, notebook.notes.units)

  <section class="card stack" aria-label="The storm so far">
    <dl class="figures">
      <div><dt>"Logged"</dt><dd>{words.length(plan.whole.to - plan.whole.from)}</dd></div>
      <div><dt>"Runoff"</dt><dd>{words.volume(plan.runoff(), units)}</dd></div>
      <div><dt>"Bottles left"</dt><dd>"{storm.bottles_left()} of {storm.crate.count}"</dd></div>
      if @upcoming.last() is some(last) {
        <div><dt>"They last until"</dt><dd>{words.time(last, clock.now)}</dd></div>
      }
    </dl>
    if not storm.has_ended and not storm.readings.is_empty() {
      <p class="outlook">
        "Ending at the last reading, you could mix "<strong>{words.ml(plan.recipe.total)}</strong>
        ". The lab wants "<strong>{words.ml(notebook.notes.wanted)}</strong>"."
      </p>
    }
    if storm.readings.is_empty() {
      <p class="empty">"The storm's flow will be drawn here as you read depths."</p>
    } else {
      <Hydrograph
        plan={plan}
        readings={storm.readings}
        units={units}
        upcoming={@upcoming[..min(@upcoming.size, forecast_size)]}
      />
    }
    <CrateView
      levels={logged_levels(storm)}
      spares={logged_spares(storm)}
      size={storm.crate.size}
      current={if storm.has_ended { none } else { storm.bottles_used() + 1 }}
    />
  </section>
}
