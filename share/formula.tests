import ./formula_parser { parse }

const notes = [Reading { letter: "A", number: 1887 }, Reading { letter: "B", number: 12 }]

test "multiplying comes before adding, unless there are brackets" {
  expect parse("A + B * 2").value(notes) == 1911
  expect parse("B * 2 + A").value(notes) == 1911
  expect parse("(A + B) * 2").value(notes) == 3798
}

test "there's no value while a letter is unknown, even if it's multiplied by zero" {
  expect parse("A + C * 0").value(notes) is none
}

test "a value that's too large doesn't wrap round to a small one" {
  expect parse("65536 * 65536 * 65536 * 65536 + A").value(notes) is none
}

test "it's written with the brackets that it needs, and with the readings that there are" {
  formula = parse("((a + b)) * (c * 3) + (7 + a)")
  expect formula.text() == "(A + B) × C × 3 + 7 + A"
  expect formula.text(notes) == "(1887 + 12) × C × 3 + 7 + 1887"
  expect formula.letters() == ["A", "B", "C"] and formula.constants() == [3, 7]
}

type Shape = a | b | digit(u8) | plus(Shape, Shape) | times(Shape, Shape)

fn formula_of(shape: Shape) -> Formula {
  match shape {
    :a => :clue("A")
    :b => :clue("B")
    :digit(byte) => :number(1 + Int(byte) % 9)
    :plus(left, right) => :sum(formula_of(left), formula_of(right))
    :times(left, right) => :product(formula_of(left), formula_of(right))
  }
}

test "what a seeker reads comes to the same as the formula that was checked" (shape: Shape) {
  formula = formula_of(shape)
  if formula_parser.is_too_long(formula.text(notes)) {
    expect parse(formula.text(notes)) fails _
    return
  }

  expect parse(formula.text()).value(notes) == formula.value(notes)
  expect parse(formula.text(notes)).value([]) == formula.value(notes)
}
