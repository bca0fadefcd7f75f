// Draws the jug, with a layer for each bottle that has been poured.
import ../rules/round { Round }
import ../rules/step { Step }
import ../words

// Where the water lies in the drawing.
const floor = 246.0
const full_height = 180.0

data Layer { key number: Int, bottom: F64, amount: F64 }

// Pouring some off thins every layer alike, since the jug is swirled first.
fn layers_after(steps: [Step]) -> List<Layer> {
  var layers = List<Layer>(), level = 0
  for step in steps {
    if step.change() == 0 { continue }
    match step.source.vessel {
      :bottle(number) => layers.push(Layer { number, bottom: F64(level), amount: F64(step.amount) })
      :jug => for edit layer in layers {
        layer.bottom *= F64(step.amount) / F64(level)
        layer.amount *= F64(step.amount) / F64(level)
      }
    }

    level += step.change()
  }

  layers
}

pub view Jug(round: Round) {
  (level, total) = (round.in_jug(), round.recipe.total)
  scale = full_height / F64(max(1, max(level, total)))

  <figure class="jug">
    <svg viewBox="0 0 210 260" aria-hidden="true">
      <path class="handle" d="M165 72h14q22 0 22 22v66q0 22-22 22h-14"/>
      <path class="glass" d="M4 28h162v210q0 14-14 14H32q-14 0-14-14V52z"/>
      for layer in layers_after(round.steps_taken()) {
        (top, height) = (floor - scale * (layer.bottom + layer.amount), scale * layer.amount)
        <g class="layer tone-{layer.number % 5}">
          <rect x="24" width="136" rx="2" y={top} height={height}/>
          if height >= 12.0 {
            <text x="92" y={top + height / 2.0 + 4.0} text-anchor="middle">"{layer.number}"</text>
          }
        </g>
      }
      if round.next_step() is some(step) {
        y = floor - scale * F64(level + step.change())
        <line class="goal" x1="18" x2="166" y1={y} y2={y}/>
      }
      for tenth in 1..=10 {
        y = floor - full_height * F64(tenth) / 10.0
        <line
          class="graduation"
          x1={if tenth % 5 == 0 { 144 } else { 154 }}
          x2="166"
          y1={y}
          y2={y}
        />
      }
    </svg>
    <figcaption><strong>{words.ml(level)}</strong>" of {words.ml(total)}"</figcaption>
  </figure>
}
