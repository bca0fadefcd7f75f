const depth_names = ["Depth", "STAGE (ft)", "Water level", "Flow depth (cm)"]
const flow_names = ["Flow (L/s)", "DISCHARGE", "outflow", "Level flow"]

test "a table whose columns are named is never read backwards" {
  (depth, flow) = (depth_names[each(0..4)], flow_names[each(0..4)])
  (separator, quote) = (each(",", "\t", "; "), each("", `"`))

  // Only the last line of words is the heading, whatever a title above it says.
  title = each("", "Flow by depth\n", "Depth and flow\n\n")
  table_of = [[depth, flow], [flow, depth]].map(names => {
    "{title}{names.map(name => "{quote}{name}{quote}").join(separator)}\n\n0,0\n50,100"
  })

  expect read_rating(table_of[1]) fails Problem.flow_first
  expect read_rating(table_of[0]).flow_at(50) == 100
}
