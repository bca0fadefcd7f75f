// Gets the technician's attention when a call is due, whichever screen she's on.
import browser
import ./clock
import ./notebook
import ./rules/calls { Errand, next_call }
import ./rules/storm { Storm }
import ./words

const page_title = "Storm Sample Bottle Guide"
const chime_notes = [880.0, 1108.7, 1318.5, 1760.0]

pub var is_on = true
var audio: AudioContext? = none

live is_sampling =
  not notebook.notes.storm.readings.is_empty() and not notebook.notes.storm.has_ended

pub live due: Errand? = if @is_sampling {
  errand_due(notebook.notes.storm, clock.now)
} else {
  none
}

// She fills the first bottle when she sees the water run, so that one doesn't ring.
fn errand_due(storm: Storm, now: Int) -> Errand? {
  call = next_call(storm, now)
  if call.due <= now and storm.bottles_used() > 0 { call.errand } else { none }
}

// A browser plays no sound until the page has been touched, even after a reload.
pub live needs_a_tap = @is_on and @is_sampling and not @was_touched
var was_touched = false

task allow_sound {
  loop {
    await Window.wait_for(["click"])
    @was_touched = true
    if @audio is none and window.supports("AudioContext") { @audio = AudioContext() }
    resume_sound()
  }
}

// A phone suspends the sound for a call, or while its screen is off.
action resume_sound() {
  restart if running

  context = @audio else return
  await context.resume() catch _ { return }
}

pub fn toggle() {
  @is_on = not @is_on
  ring()
}

live waits_overdue = max(0, clock.now - next_call(notebook.notes.storm, clock.now).due)
  / notebook.notes.storm.crate.first_wait_seconds()

// She may have been out of earshot, so a call that isn't answered is made again after each first
// wait.
task ring_while_due {
  run while @due is not none
  restart on @due, @waits_overdue

  for _ in 0..10 {
    ring()
    await sleep(30s)
  }
}

fn ring() {
  if @is_on and @was_touched { Chime.ring() }
}

// A test can't hear the browser, so it listens here.
pub port Chime {
  ring()
}

pub data Speaker {}

pub Speaker is Chime {
  fn ring(self) { sound_and_vibrate() }
}

fn sound_and_vibrate() {
  if navigator.supports("vibrate") {
    _ = navigator.vibrate([300, 150, 300]) catch _ { false }
  }

  context = @audio else return
  for i, frequency in chime_notes {
    play(context, frequency, context.current_time + 0.16 * F64(i))
  }
}

fn play(context: AudioContext, frequency: F64, start: F64) {
  tone = OscillatorNode(context, frequency: frequency, type: :triangle)
  volume = GainNode(context)
  volume.gain.set_value_at_time(0.5, start)
  volume.gain.exponential_ramp_to_value_at_time(0.001, start + 0.8)
  tone.connect(volume)
  volume.connect(context.destination)
  tone.start(start)
  tone.stop(start + 0.8)
}

task show_in_title {
  restart on @due

  document.title = @due.map(errand => "{words.call(errand, true)} · {page_title}") else page_title
}

// A sleeping phone can't ring. The browser drops the lock whenever the page is hidden, and may
// refuse it on a low battery, in which case the calls still catch up when the phone wakes.
task keep_screen_on {
  run while clock.is_visible

  if not navigator.supports("wakeLock") { return }
  loop {
    await until @is_sampling
    lock = await navigator.wake_lock.request() catch _ { return }
    await until not @is_sampling
    await lock.release() catch _ { return }
  }
}
