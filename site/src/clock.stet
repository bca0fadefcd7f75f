// The time, to the second. It's read from the device and not counted, since a phone that sleeps
// stops its timers.
import ./notebook
import ./rules/measures { Time }

pub var is_visible = Window.is_visible()
var ticked = Clock.now().seconds()

// Views show this, while anything that's logged uses `read`.
pub live now: Time = @ticked + (notebook.practice?.lead else 0)

pub fn read() -> Time {
  _ = read_real()
  @now
}

// Leaves out any time that a practice has skipped.
pub fn read_real() -> Time {
  @ticked = Clock.now().seconds()
  @ticked
}

// A hidden page has no countdown to show, and only has to notice that a call is due.
task tick {
  restart on @is_visible

  loop {
    _ = read()
    await sleep(if @is_visible { 1s } else { 10s })
  }
}

task watch_visibility {
  loop {
    await Window.wait_for(["visibilitychange"])
    @is_visible = Window.is_visible()
  }
}
