// Formulas, which add and multiply whole numbers and the answers to clues.

// No grid number is larger, so no answer or constant has to be.
pub type Number = Int where 0 <= it <= 999_999, "Enter a whole number from 0 to 999,999."

pub type Formula = number(Number) | clue(Text) | sum(Formula, Formula) | product(Formula, Formula)

// What a clue's letter stands for. That's the true answer for a setter, and a note for a seeker.
pub data Reading { letter: Text, number: Number }

pub fn look_up(readings: [Reading], letter: Str) -> Number? {
  claim if result is some(number) {
    any reading in readings { reading.letter == letter and reading.number == number }
  } else {
    every reading in readings { reading.letter != letter }
  }

  readings.first_where(reading => reading.letter == letter)?.number
}

// What the formula comes to on paper, where numbers have no limit.
pub spec fn Formula.exact_value(self, readings: [Reading]) -> Int {
  claim result >= 0

  match self {
    :number(number) => number
    :clue(letter) => look_up(readings, letter) else 0
    :sum(left, right) => left.exact_value(readings) + right.exact_value(readings)
    :product(left, right) => left.exact_value(readings) * right.exact_value(readings)
  }
}

pub spec fn Formula.uses_only(self, readings: [Reading]) -> Bool {
  match self {
    :number(_) => true
    :clue(letter) => any reading in readings { reading.letter == letter }
    :sum(left, right) | :product(left, right) =>
      left.uses_only(readings) and right.uses_only(readings)
  }
}

pub spec fn Formula.uses_letter(self, letter: Str) -> Bool {
  match self {
    :number(_) => false
    :clue(own) => own == letter
    :sum(left, right) | :product(left, right) =>
      left.uses_letter(letter) or right.uses_letter(letter)
  }
}

pub proof fn reads_its_letters(formula: Formula, readings: [Reading]) {
  claim every letter: Text {
    if formula.uses_only(readings) and formula.uses_letter(letter) {
      look_up(readings, letter) is not none
    }
  }
}

pub spec fn Formula.uses_a_clue(self) -> Bool {
  match self {
    :number(_) => false
    :clue(_) => true
    :sum(left, right) | :product(left, right) => left.uses_a_clue() or right.uses_a_clue()
  }
}

pub spec fn Formula.has_written(self, number: Int) -> Bool {
  match self {
    :number(own) => own == number
    :clue(_) => false
    :sum(left, right) | :product(left, right) =>
      left.has_written(number) or right.has_written(number)
  }
}

pub spec fn Formula.hides(self, answers: [Reading]) -> Bool {
  every answer in answers { not @has_written(answer.number) }
}

// Whether each step of working it out fits in an Int.
pub spec fn Formula.fits(self, readings: [Reading]) -> Bool {
  match self {
    :number(_) | :clue(_) => true
    :sum(left, right) | :product(left, right) =>
      left.fits(readings) and right.fits(readings) and @exact_value(readings) <= Int.max_value()
  }
}

// Returns none if a letter has no reading, or if the value is too large for an Int.
pub fn Formula.value(self, readings: [Reading]) -> Int? {
  claim if result is some(value) { value == @exact_value(readings) }
  claim (result is not none) == (@uses_only(readings) and @fits(readings))

  match self {
    :number(number) => Int(number)
    :clue(letter) => Int(try look_up(readings, letter))
    :sum(left, right) => (try left.value(readings)).checked_add(try right.value(readings))
    :product(left, right) => (try left.value(readings)).checked_mul(try right.value(readings))
  }
}

// What it comes to with every clue as 0, or a million if that's less. No grid number is as large.
pub fn Formula.value_without_clues(self) -> Int {
  claim result == min(@exact_value([]), 1_000_000)

  match self {
    :number(number) => number
    :clue(_) => 0
    :sum(left, right) => min(left.value_without_clues() + right.value_without_clues(), 1_000_000)
    :product(left, right) =>
      min(left.value_without_clues() * right.value_without_clues(), 1_000_000)
  }
}

// The letters that it uses, each once, from left to right.
pub fn Formula.letters(self) -> List<Text> {
  claim result.is_empty() == not @uses_a_clue()
  claim every letter: Text { result.has(letter) == @uses_letter(letter) }

  match self {
    :number(_) => []
    :clue(letter) => [letter]
    :sum(left, right) | :product(left, right) => {
      on_left = left.letters()
      on_left + right.letters().filter(letter => not on_left.has(letter))
    }
  }
}

// The numbers that are written in it.
pub fn Formula.constants(self) -> List<Int> {
  claim every number: Int { result.has(number) == @has_written(number) }

  match self {
    :number(number) => [number]
    :clue(_) => []
    :sum(left, right) | :product(left, right) => left.constants() + right.constants()
  }
}

// Writes it with only the brackets that it needs. A letter that has a reading is written as that.
pub fn Formula.text(self, readings: [Reading] = []) -> Text {
  claim if readings.is_empty() { result.size <= @size_limit() }

  match self {
    :number(number) => "{number}"
    :clue(letter) => if look_up(readings, letter) is some(number) { "{number}" } else { letter }
    :sum(left, right) => "{left.text(readings)} + {right.text(readings)}"
    :product(left, right) => "{left.factor_text(readings)} × {right.factor_text(readings)}"
  }
}

fn Formula.factor_text(self, readings: [Reading]) -> Text {
  claim if readings.is_empty() { result.size <= @size_limit() + 2 }

  if self is :sum(_, _) { "({@text(readings)})" } else { @text(readings) }
}

// The most bytes that it can take to write, with its signs, spaces and brackets.
pub spec fn Formula.size_limit(self) -> Int {
  match self {
    :number(_) => 6
    :clue(letter) => letter.size
    :sum(left, right) | :product(left, right) => left.size_limit() + right.size_limit() + 8
  }
}
