// A winch, and how much rope it has paid out. Lengths are exact, to the millimetre.

pub type Metres = Decimal(3)
pub type Length = Metres where it > 0, "must be more than 0"

pub fn to_float(length: Metres) -> F64 { F64(length.units) / 1000.0 }

pub type Winch {
  pub readonly mark: Length,      // The length of rope from one mark to the next.
  pub readonly least: Length,     // The least that it may leave out, which needn't be on a mark.
  pub readonly capacity: Length,  // The most that the drum can pay out.
  pub readonly paid_out: Length,
}
  // What's paid out is a whole number of marks, within the drum's limits.
  claim @paid_out.units % @mark.units == 0
  claim @least <= @paid_out <= @capacity

pub type Refusal = between_marks | under_least | over_capacity

// If no least length is given, it's one mark.
pub fn Winch.new(mark: Length, capacity: Length, paid_out: Length, least: Length? = none) -> Winch {
  claim succeeds == ((least else mark) <= paid_out <= capacity and paid_out.units % mark.units == 0)
  claim if succeeds {
    result.mark == mark
      and result.least == (least else mark)
      and result.capacity == capacity
      and result.paid_out == paid_out
  }

  if paid_out > capacity { fail Refusal.over_capacity }
  if paid_out.units % mark.units != 0 { fail Refusal.between_marks }
  if least is some(shortest) and paid_out < shortest { fail Refusal.under_least }
  Winch { mark, least: least else mark, capacity, paid_out }
}

pub fn Winch.marks(self) -> Int {
  claim result * @mark.units == @paid_out.units

  @paid_out.units / @mark.units
}

pub fn Winch.min_marks(self) -> Int { @least.units.ceil_div(@mark.units) }

pub fn Winch.max_marks(self) -> Int { @capacity.units / @mark.units }

// Returns the same winch at another mark, or none if that's outside the drum's limits.
pub fn Winch.at_mark(self, marks: Int) -> Winch? {
  claim (result is not none) == (@least.units <= marks * @mark.units <= @capacity.units)
  claim if result is some(moved) {
    moved.paid_out.units == marks * @mark.units
      and moved.mark == @mark
      and moved.least == @least
      and moved.capacity == @capacity
  }

  if not (@min_marks() <= marks <= @max_marks()) { return none }
  Winch { ..self, paid_out: @mark * marks }
}

test "a length has to be on a mark and fit on the drum" {
  expect Winch.new(0.1, 900, 420.3).marks() == 4203
  expect Winch.new(2, 900, 900).marks() == 450
  expect Winch.new(2, 900, 421) fails :between_marks
  expect Winch.new(2, 900, 902) fails :over_capacity
}

test "a drum whose capacity falls between marks stops at the last whole one" {
  winch = Winch.new(2, 901.5, 400)
  expect winch.at_mark(450)?.paid_out == 900
  expect winch.at_mark(1)?.paid_out == 2
  expect winch.at_mark(each(451, 0, -1, Int.max_value())) is none
}

test "a drum stops at the first mark that's at or above its least length" {
  (least, marks) = each((Length(310), 62), (310.001, 63), (312, 63), (315, 63), (0.001, 1))
  winch = Winch.new(5, 400, 350, least)
  expect winch.at_mark(marks)?.marks() == marks
  expect winch.at_mark(marks - 1) is none
}
