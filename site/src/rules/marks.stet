// The marks on the cylinder in which every pour is measured.
import ./measures { Milliliters }

// The milliliters from one mark to the next.
pub type Marks = Int where it == 1 or it == 2 or it == 5 or it == 10

pub const all_marks: List<Marks> = [1, 2, 5, 10]

pub fn down_to_mark(amount: Milliliters, marks: Marks) -> Milliliters {
  claim result % marks == 0 and amount - marks < result <= amount

  amount - amount % marks
}

pub fn up_to_mark(amount: Milliliters, marks: Marks) -> Milliliters {
  claim result % marks == 0 and amount <= result < amount + marks

  amount.ceil_div(marks) * marks
}

pub proof fn marks_add_up(pours: [Milliliters], marks: Marks) {
  require every pour in pours { pour % marks == 0 }
  claim pours.sum(pour => pour) % marks == 0

  if pours.size > 0 { marks_add_up(pours[..pours.size - 1], marks) }
}

pub proof fn marks_are_apart(lower: Int, higher: Int, marks: Marks) {
  require lower % marks == 0 and higher % marks == 0
  claim lower >= higher or lower + marks <= higher
}
