// Says what to do next, and counts down to it.
import ../clock
import ../navigation
import ../notebook
import ../rules/calls { Call, calls_missed_by, next_bottle_due, next_call }
import ../rules/entry { Entry, errand_at_hand }
import ../rules/storm { Storm }
import ../words
import ./end_dialog { EndDialog }
import ./new_storm { NewStormButton }
import ./reading_form { ReadingForm }
import ./spare_request { SpareRequest }

pub view CallCard(storm: Storm) {
  var is_ending = false
  live call = next_call(storm, clock.now)
  live is_due = @call.due <= clock.now
  live errand = errand_at_hand(@call, clock.now)
  var entry = Entry(@errand)

  fn skip() {
    now = clock.read()
    @entry.skip()
    notebook.revise(it => it.storm.skip_call(now))
  }

  <section class="card call-card">
    <div class="call" class.due={@is_due}>
      <h2 aria-live="assertive">{words.call(@call.errand, @is_due)}</h2>
      if not @is_due {
        <p role="timer">{words.countdown(@call.due - clock.now)}</p>
      }
      <p class="advice">{advice(storm, @call, clock.now)}</p>
    </div>
    <div class="stack answer">
      <SpareRequest key={storm.readings.size}/>
      <ReadingForm storm={storm} errand={@errand} entry={edit @entry}/>
      <div class="spread">
        if @is_due and @call.errand is :bottle(number) and number > 1 {
          <button class="ghost" on.click={skip()}>"Skip this call"</button>
        }
        if not storm.readings.is_empty() {
          <button class="ghost end" on.click={@is_ending = true}>"End the storm"</button>
        }
      </div>
    </div>
  </section>
  if @is_ending and storm.readings.last() is some(last) {
    <EndDialog last_read={last.time} on.close={@is_ending = false}/>
  }
}

pub view EndedCard() {
  <section class="card call-card">
    <div class="call">
      <h2>"The storm has ended"</h2>
      <p class="advice">{words.dated_period(notebook.plan.whole)}</p>
    </div>
    <div class="stack answer">
      <button class="primary large" on.click={navigation.go_to(:mix)}>"Go to mixing"</button>
      if notebook.is_pouring {
        <p class="muted">"The log is locked, since pouring has begun."</p>
      } else {
        <button on.click={resume()}>"Resume sampling"</button>
      }
      <NewStormButton/>
    </div>
  </section>
}

fn resume() {
  now = clock.read()
  notebook.revise(it => it.storm.resume(now))
}

fn advice(storm: Storm, call: Call, now: Int) -> Text {
  bottle_due = next_bottle_due(storm, now)
    else return "The crate is used up. Keep reading depths, so that the last bottle gets its share."
  if storm.bottles_used() == 0 {
    return "Fill it as soon as the water runs. The others are timed from it."
  }

  if call.errand is :depth {
    return "No bottle is needed until {words.time(bottle_due, now)}."
  }

  if now >= call.due { return advice_when_due(storm, call, now) }
  wait = storm.wait() else panic("a bottle is due, so one is left")
  due_at = "It's due at {words.time(call.due, now)}."
  if call.due == storm.skipped_until { return "{due_at} The skipped call used no bottle." }
  if wait == storm.crate.first_wait_seconds() { return due_at }
  "{due_at} With {storm.bottles_left()} left, the wait is now {words.length(wait)}."
}

fn advice_when_due(storm: Storm, call: Call, now: Int) -> Text {
  missed = calls_missed_by(storm, now)
  if missed > 0 {
    "{missed.with_noun("call was", "calls were")} missed. Fill just one bottle: the shares allow for the gap."
  } else if now - call.due >= 60 {
    "It was due {words.length(now - call.due)} ago. A late bottle still counts."
  } else {
    "Fill it, cap it, and type the depth."
  }
}
