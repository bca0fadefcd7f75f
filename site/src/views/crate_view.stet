// Draws every bottle at its level. Given pours, it also marks the part that goes into the mixture.
import ../rules/samples { Absence, samples_of }
import ../rules/spare { Letter }
import ../rules/storm { Storm }
import ../words

// Where the water lies in the drawing of a bottle.
const floor = 66.0
const full_height = 48.0

// `pour` is the part of `holds` that's still to be poured.
pub data Level { holds: Int = 0, pour: Int = 0, caption: Text = "" }

// `number` is the bottle that the spare belongs to, if it has been filled.
pub data SpareLevel { number: Int? = none, level: Level = Level {} }

table caption_for(absence: Absence?) -> Str {
  some(:lost)    => "lost"
  some(:used_up) => "used"
  some(:dropped) => "dropped"
  else           => ""
}

pub fn logged_levels(storm: Storm) -> List<Level> {
  samples = samples_of(storm)
  List.filled_by(storm.crate.count, i => {
    sample = samples.get(i) else return Level {}
    holds = sample.bottle.holds
    Level { holds, pour: holds, caption: caption_for(sample.absence()) }
  })
}

pub fn logged_spares(storm: Storm) -> List<SpareLevel> {
  var spares = List.filled(storm.crate.spares, SpareLevel {})
  for sample in samples_of(storm) {
    spare = sample.bottle.spare else continue
    level = Level { holds: spare.holds, pour: spare.holds }
    spares[spare.letter] = SpareLevel { number: sample.number, level }
  }

  spares
}

// Bottle 1's level is the first, and so is spare A's.
pub view CrateView(levels: [Level], spares: [SpareLevel], size: Int, current: Int? = none) {
  <ol class="crate" aria-label="The crate">
    for i, level in levels key i {
      number = i + 1
      <li class="tone-{number % 5}" aria-current={number == current}>
        <BottleDrawing name="Bottle {number}" tag="{number}" level={level} size={size}/>
        <span class.long={level.caption.size > 5}>{level.caption}</span>
      </li>
    }
  </ol>
  if not spares.is_empty() {
    <ol class="crate spares" aria-label="The spares">
      for letter, spare in spares key letter {
        <li
          class="tone-{(spare.number else 0) % 5}"
          aria-current={current is not none and spare.number == current}
        >
          <BottleDrawing
            name={words.spare_name(letter)}
            tag={words.letter(letter)}
            level={spare.level}
            size={size}
          />
          <small>{spare.number.map(number => "for {number}") else "empty"}</small>
          <span>{spare.level.caption}</span>
        </li>
      }
    </ol>
  }
}

view BottleDrawing(name: Str, tag: Str, level: Level, size: Int) {
  height = full_height * F64(level.holds) / F64(size)
  pour_height = full_height * F64(level.pour) / F64(size)

  <svg viewBox="0 0 36 70" role="img" aria-label="{name} holds {words.ml(level.holds)}">
    <path class="glass" d="M12 8v3c0 3-9 3-9 9v44q0 4 4 4h22q4 0 4-4V20c0-6-9-6-9-9V8z"/>
    <rect class="rest" x="5" width="26" rx="2.5" y={floor - height} height={height}/>
    <rect class="water" x="5" width="26" rx="2.5" y={floor - height} height={pour_height}/>
    <rect class="cap" x="10" y="1" width="16" height="7" rx="2"/>
    <circle class="tag" cx="18" cy="38" r="9"/>
    <text x="18" y="42" text-anchor="middle">{tag}</text>
  </svg>
}

// The name of a bottle or its spare in a table, with the bottle's color.
pub view BottleName(number: Int, spare: Letter? = none) {
  <span class="name tone-{number % 5}">{words.name(number, spare)}</span>
}
