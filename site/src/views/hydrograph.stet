// Charts the storm's flow. The area in a bottle's color is the water that it stands for.
import ../rules/measures { Thousandths, Units }
import ../rules/periods { Period, Stretch }
import ../rules/plan { Plan }
import ../rules/storm { Reading }
import ../words

// Positions are percentages, so that the chart fills its box while its text keeps its size.
data Scale { from: Int, to: Int, flow_step: Int, step_count: Int }

fn Scale.new(plan: Plan, upcoming: [Int]) -> Scale {
  peak = plan.stretches.map(stretch => stretch.flow.units).max() else 0
  flow_step = round_step(max(peak, 4).ceil_div(4))
  Scale {
    from: plan.whole.from,
    to: max(upcoming.last() else 0, max(plan.whole.to, plan.whole.from + 1)),
    flow_step,
    step_count: max(1, peak.ceil_div(flow_step)),
  }
}

fn Scale.x(self, time: Int) -> F64 { F64(100 * (time - @from)) / F64(@to - @from) }
fn Scale.y(self, flow: Int) -> F64 { 100.0 - F64(100 * flow) / F64(@flow_step * @step_count) }
fn Scale.width(self, period: Period) -> F64 { @x(period.to) - @x(period.from) }

// Rounds up to 1, 2 or 5 times a power of ten.
fn round_step(least: Int) -> Int {
  var power = 1
  while 5 * power < least { power *= 10 }
  if power >= least { power } else if 2 * power >= least { 2 * power } else { 5 * power }
}

// `upcoming` has the times of the next few bottles, which are drawn as dashed lines.
pub view Hydrograph(plan: Plan, readings: [Reading], units: Units, upcoming: [Int] = []) {
  scale = Scale(plan, upcoming)
  next_number = readings.count(reading => reading.bottle is not none) + 1

  <div class="hydrograph">
    <svg role="img" aria-label="Flow over time, divided into each bottle's period">
      <Axes scale={scale} units={units}/>
      for share in plan.shares() {
        <Band scale={scale} number={share.number} period={share.period} stretches={plan.stretches}/>
      }
      <Trace scale={scale} readings={readings} stretches={plan.stretches}/>
      for i, time in upcoming key i {
        <line class="upcoming" x1="{scale.x(time)}%" x2="{scale.x(time)}%" y1="0" y2="100%"/>
        <text x="{scale.x(time)}%" y="-6" text-anchor="middle">"{next_number + i}"</text>
      }
    </svg>
  </div>
}

view Axes(scale: Scale, units: Units) {
  for step in 0..=scale.step_count {
    flow = step * scale.flow_step
    <line class="grid-line" x1="0" x2="100%" y1="{scale.y(flow)}%" y2="{scale.y(flow)}%"/>
    <text class="flow-label" x="-8" y="{scale.y(flow)}%" dy="4" text-anchor="end">
      {words.flow(Thousandths.units(flow))}
    </text>
  }
  <text x="-8" y="-14" text-anchor="end">{units.flow}</text>
  <g class="time-labels">
    <text x="0" y="100%" dy="42">{words.time(scale.from, scale.from)}</text>
    <text x="50%" y="100%" dy="42" text-anchor="middle">
      {words.time((scale.from + scale.to) / 2, scale.from)}
    </text>
    <text x="100%" y="100%" dy="42" text-anchor="end">{words.time(scale.to, scale.from)}</text>
  </g>
}

view Band(scale: Scale, number: Int, period: Period, stretches: [Stretch]) {
  (left, width) = (scale.x(period.from), scale.width(period))

  <g class="band tone-{number % 5}">
    for i, stretch in stretches key i {
      if stretch.period.seconds_shared_with(period) == 0 { continue }
      part = Period {
        from: max(period.from, stretch.period.from),
        to: min(period.to, stretch.period.to),
      }
      top = scale.y(stretch.flow.units)
      <rect
        class="block"
        x="{scale.x(part.from)}%"
        width="{scale.width(part)}%"
        y="{top}%"
        height="{100.0 - top}%"
      />
    }
    <rect class="period" x="{left}%" width="{width}%" y="100%" height="20" rx="4"/>
    if width >= 1.5 {
      <text
        class.tight={width < 3.0}
        x="{left + width / 2.0}%"
        y="100%"
        dy="19"
        text-anchor="middle"
      >
        "{number}"
      </text>
    }
  </g>
}

view Trace(scale: Scale, readings: [Reading], stretches: [Stretch]) {
  points = List.filled_by(
    readings.size,
    i => (scale.x(readings[i].time), scale.y(stretches[i].flow.units)),
  )

  <g class="trace">
    for i in 1..points.size {
      (before, after) = (points[i - 1], points[i])
      <line x1="{before.0}%" y1="{before.1}%" x2="{after.0}%" y2="{after.1}%"/>
    }
    for i, point in points key i {
      <circle
        class.depth-only={readings[i].bottle is none}
        cx="{point.0}%"
        cy="{point.1}%"
        r="3.5"
      />
    }
  </g>
}
