part of storm

// Correcting a bottle's reading changes that bottle, and no other.
proof fn corrects_one_bottle(before: Storm, after: Storm, number: Int) {
  require 1 <= number <= before.filled().size and after.differs_only_in_levels(before)

  spec time = before.filled()[number - 1].time

  require every at, reading in before.readings {
    reading.time == time or after.readings[at] == reading
  }

  claim after.filled().size == before.filled().size
  claim after.filled()[number - 1].time == time
  claim every i, reading in before.filled() { i == number - 1 or after.filled()[i] == reading }

  bottles_line_up(before.readings, after.readings, time)
}

proof fn bottles_line_up(before: [Reading], after: [Reading], time: Int) {
  require are_alike_except_at(before, after, time)
  claim are_alike_except_at(
    before.filter(it => it.bottle is not none),
    after.filter(it => it.bottle is not none),
    time,
  )

  if before.size > 0 {
    last = before.size - 1
    bottles_line_up(before[..last], after[..last], time)
  }
}

spec fn are_alike_except_at(before: [Reading], after: [Reading], time: Int) -> Bool {
  after.size == before.size and every at, reading in before {
    after[at].time == reading.time
      and (after[at].bottle is none) == (reading.bottle is none)
      and (reading.time == time or after[at] == reading)
  }
}
