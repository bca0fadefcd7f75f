// Draws every bottle at its level. Given pours, it also marks the part that goes into the mixture.
import ../rules/samples { Absence, samples_of }
import ../rules/storm { Storm }
import ../words

// Where the water lies in the drawing of a bottle.
const floor = 66.0
const full_height = 48.0

// `pour` is the part of `holds` that's still to be poured.
pub data Level { key number: Int, holds: Int, pour: Int = 0, caption: Text = "" }

table caption_for(absence: Absence?) -> Str {
  some(:lost)    => "lost"
  some(:used_up) => "used"
  some(:dropped) => "dropped"
  else           => ""
}

pub fn logged_levels(storm: Storm) -> List<Level> {
  samples = samples_of(storm)
  List.filled_by(storm.crate.count, i => {
    sample = samples.get(i) else return Level { number: i + 1, holds: 0 }
    holds = sample.bottle.holds
    Level { number: i + 1, holds, pour: holds, caption: caption_for(sample.absence()) }
  })
}

pub view CrateView(levels: [Level], size: Int, current: Int? = none) {
  <ol class="crate" aria-label="The crate">
    for level in levels {
      <li class="tone-{level.number % 5}" aria-current={level.number == current}>
        <BottleDrawing level={level} size={size}/>
        <span>{level.caption}</span>
      </li>
    }
  </ol>
}

view BottleDrawing(level: Level, size: Int) {
  height = full_height * F64(level.holds) / F64(size)
  pour_height = full_height * F64(level.pour) / F64(size)

  <svg
    viewBox="0 0 36 70"
    role="img"
    aria-label="Bottle {level.number} holds {words.ml(level.holds)}"
  >
    <path class="glass" d="M12 8v3c0 3-9 3-9 9v44q0 4 4 4h22q4 0 4-4V20c0-6-9-6-9-9V8z"/>
    <rect class="spare" x="5" width="26" rx="2.5" y={floor - height} height={height}/>
    <rect class="water" x="5" width="26" rx="2.5" y={floor - height} height={pour_height}/>
    <rect class="cap" x="10" y="1" width="16" height="7" rx="2"/>
    <circle class="tag" cx="18" cy="38" r="9"/>
    <text x="18" y="42" text-anchor="middle">"{level.number}"</text>
  </svg>
}

// A bottle's name in a table, with its color.
pub view BottleName(number: Int) {
  <span class="name tone-{number % 5}">"Bottle {number}"</span>
}
