// Reads a flow table that was copied from a spreadsheet or a report.
import ./measures { Depth, Flow, Hundredths, Thousandths }
import ./rating { Point, Rating }

pub type Problem = unreadable(line: Int) | conflicting(line: Int) | too_few_rows | flow_first

// A comma always separates, so 1,200 or 2,5 makes too many cells and is refused, not misread.
fn read_point(line: Str) -> Point? {
  cells = line.replace(",", " ").replace(";", " ")
  [depth, flow] = cells.words().list() else return none
  Point {
    depth: try Depth.of(try Hundredths.from_float(try depth.to_float(), :half_up)),
    flow: try Flow.of(try Thousandths.from_float(try flow.to_float(), :half_up)),
  }
}

fn begins_with_letter(text: Str) -> Bool {
  text.trim().bytes.first() is some('a'..='z' | 'A'..='Z')
}

// A quote that's left open goes on in the next line, so neither line would be the whole heading.
fn is_heading(line: Str) -> Bool {
  quoted = line.trim().strip_prefix(`"`) else return begins_with_letter(line)
  begins_with_letter(quoted) and line.bytes.count(byte => byte == '"') % 2 == 0
}

// A depth may itself be called "flow depth", so it's the last word for flow that counts.
fn has_flow_first(heading: Str) -> Bool {
  lowered = heading.lower_ascii().replace("discharge", "flow")
  (_, some(rest)) = lowered.cut_last_text("flow") else return false
  ["depth", "stage", "level"].any(word => rest.contains(word))
}

pub fn read_rating(text: Str) -> Rating {
  var rating = Rating(), heading: Str = ""
  for index, line in text.lines() {
    if line.is_blank() { continue }
    if rating.points.is_empty() and is_heading(line) {
      heading = line
      continue
    }

    if has_flow_first(heading) { fail Problem.flow_first }
    point = read_point(line) else fail Problem.unreadable(index + 1)
    if rating.points.any(other => other.depth == point.depth) {
      fail Problem.conflicting(index + 1)
    }

    rating.put(point) catch _ { fail Problem.conflicting(index + 1) }
  }

  if not rating.is_usable() { fail Problem.too_few_rows }
  rating
}

test "cells may be separated by tabs, commas or spaces, under a heading" {
  rating = read_rating("Depth\tFlow\r\n5\t1.23456\r\n\r\n10, 8\n 15 20 \n")
  expect rating.points.map(point => "{point.depth} {point.flow}")
    == ["5.00 1.235", "10.00 8.000", "15.00 20.000"]
}

expect read_rating("5 1\n10\t1,200") fails Problem.unreadable(2)
expect read_rating("5 1\nten 2") fails Problem.unreadable(2)
expect read_rating("-5 1") fails Problem.unreadable(1)
expect read_rating("5 2\n\n10 1") fails Problem.conflicting(3)
expect read_rating("5 2\n5 3") fails Problem.conflicting(2)
expect read_rating("5.001 2\n5.004 3") fails Problem.conflicting(2)
expect read_rating("5 2") fails Problem.too_few_rows
expect read_rating("Flow,Depth\n5 2\n10 1") fails Problem.flow_first
expect read_rating("\"0\",\"0\"\n5 1\n10 2") fails Problem.unreadable(1)
expect read_rating("\"Flow\nrate\",\"Depth\"\n5 1\n10 2") fails Problem.unreadable(1)
