// The page's saved state. Every change is saved as it's made, so a reload in the rain loses
// nothing.
import json { Json }
import storage
import ./rules/outing { IsPouring, Notes, Outing }

data Saved { field: Outing = Outing() }
Saved is Json

live saved = storage.slot("storm-sample", Saved {}, area: :unsent)

pub live current: Outing = @saved.value.field
pub live notes: Notes = @current.notes
pub live plan = @notes.plan()
pub live is_pouring = @current.round() is not none

pub fn change<E>(make_change: pure fn(edit Outing) fails E) fails E {
  @saved.change(it => make_change(edit it.field))
}

pub fn revise<E>(make_change: pure fn(edit Notes) fails E) fails E | IsPouring {
  change(it => it.revise(make_change))
}
