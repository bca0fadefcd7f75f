// The page's saved state. Every change is saved as it's made, so a reload in the rain loses
// nothing.
import json { Json }
import storage
import ./rules/outing { IsPouring, Notes, Outing }
import ./rules/practice { Practice }

// While there's a practice, the page shows and changes that, and leaves the real outing alone.
data Saved { field: Outing = Outing(), practice: Practice? = none }
Saved is Json

live saved = storage.slot("storm-sample", Saved {}, area: :unsent)

pub live is_damaged = @saved.is_unreadable
pub live practice: Practice? = @saved.value.practice
pub live current: Outing = @practice?.outing else @saved.value.field
pub live notes: Notes = @current.notes
pub live plan = @notes.plan()
pub live is_pouring = @current.round() is not none

pub fn change<E>(make_change: pure fn(edit Outing) fails E) fails E {
  @saved.change(it => {
    if edit it.practice is some(running) {
      make_change(edit running.outing)
    } else {
      make_change(edit it.field)
    }
  })
}

pub fn revise<E>(make_change: pure fn(edit Notes) fails E) fails E | IsPouring {
  change(it => it.revise(make_change))
}

// A practice would silence the calls of a real storm, so it can't begin during one.
pub fn begin_practice() {
  @saved.change(it => if it.field.notes.storm.readings.is_empty() { it.practice = Practice() })
}

pub fn leave_practice() { @saved.change(it => it.practice = none) }

pub fn change_practice<E>(make_change: pure fn(edit Practice) fails E) fails E {
  @saved.change(it => if edit it.practice is some(running) { make_change(edit running) })
}
