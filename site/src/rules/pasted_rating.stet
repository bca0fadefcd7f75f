// Reads a flow table that was copied from a spreadsheet or a report.
import ./measures { Depth, Flow, Hundredths, Thousandths }
import ./rating { Point, Rating }

pub type Problem = unreadable(line: Int) | conflicting(line: Int) | too_few_rows

// A comma always separates, so 1,200 or 2,5 makes too many cells and is refused, not misread.
fn read_point(line: Str) -> Point? {
  cells = line.replace(",", " ").replace(";", " ")
  [depth, flow] = cells.words().list() else return none
  Point {
    depth: try Depth.of(try Hundredths.from_float(try depth.to_float(), :half_up)),
    flow: try Flow.of(try Thousandths.from_float(try flow.to_float(), :half_up)),
  }
}

fn is_heading(line: Str) -> Bool { line.trim()[0] is 'a'..='z' | 'A'..='Z' }

pub fn read_rating(text: Str) -> Rating {
  var rating = Rating()
  for index, line in text.lines() {
    if line.is_blank() or (rating.points.is_empty() and is_heading(line)) { continue }
    point = read_point(line) else fail Problem.unreadable(index + 1)
    if rating.points.any(other => other.depth == point.depth) {
      fail Problem.conflicting(index + 1)
    }

    rating.put(point) catch _ { fail Problem.conflicting(index + 1) }
  }

  if not rating.is_usable() { fail Problem.too_few_rows }
  rating
}

test "cells may be separated by tabs, commas or spaces, under a heading" {
  rating = read_rating("Depth\tFlow\r\n5\t1.23456\r\n\r\n10, 8\n 15 20 \n")
  expect rating.points.map(point => "{point.depth} {point.flow}")
    == ["5.00 1.235", "10.00 8.000", "15.00 20.000"]
}

expect read_rating("5 1\n10\t1,200") fails Problem.unreadable(2)
expect read_rating("5 1\nten 2") fails Problem.unreadable(2)
expect read_rating("-5 1") fails Problem.unreadable(1)
expect read_rating("5 2\n\n10 1") fails Problem.conflicting(3)
expect read_rating("5 2\n5 3") fails Problem.conflicting(2)
expect read_rating("5 2") fails Problem.too_few_rows
