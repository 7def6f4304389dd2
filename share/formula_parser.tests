test "any usual times sign will do, with or without spaces" {
  expect parse(each("A × 12 + 5", "a*12+5", " a x 12 + 5 ", "A X12+005")).text() == "A × 12 + 5"
  expect parse("x x x").text() == "X × X"
}

fn reason_for(text: Str) -> Text {
  _ = parse(text) catch refusal { return refusal.reason }
  "none"
}

test "a mistake is explained" {
  expect reason_for(each("A - 1", "-1", "A / 2", "(A − 1)"))
    == "A formula can only add and multiply."
  expect reason_for(each("A * 1.5", "1,000")) == "Use whole numbers, with no points or commas."
  expect reason_for(each("", "A +", "()", "é")) == "A clue's letter or a number is missing."
  expect reason_for(each("2A", "A B", "A(B)")) == "Put + or × between one part and the next."
  expect reason_for("(A + B") == "A bracket hasn't been closed."
  expect reason_for(each("1000000", "9".repeat(30))) == "Keep each number under a million."
  expect reason_for(each("(".repeat(120), "A + ".repeat(30) + "1")).starts_with("That's too long")
  expect reason_for("A + ".repeat(29) + "12") == "none"
}

test "no text makes it panic" (text: Text) { _ = reason_for(text) }

type Value = a | x | ax | xx | axb | number(u8) | sum_in_brackets

fn as_typed(value: Value) -> (Text, Formula) {
  match value {
    :number(number) => ("{number}", :number(Int(number)))
    :sum_in_brackets => ("(x+1)", :sum(:clue("X"), :number(1)))
    :a => ("A", :clue("A"))
    :x => ("X", :clue("X"))
    :ax => ("Ax", :clue("AX"))
    :xx => ("xx", :clue("XX"))
    :axb => ("AxB", :clue("AXB"))
  }
}

table Sign  | text: Str {
  times     | "×"
  star      | "*"
  small_x   | "x"
  capital_x | "X"
}

data Factor { sign: Sign, space_before: Bool, space_after: Bool, value: Value }
type Factors = List<Factor> where it.size <= 6

test "a product is read as it was meant, with any sign and spacing" (first: Value, rest: Factors) {
  var (text, meant) = as_typed(first)
  for factor in rest {
    (typed, formula) = as_typed(factor.value)

    // Between two clues, an x that follows the first with no space is one of its letters.
    is_between_clues = letters.has(text[text.size - 1]) and formula is :clue(_)
    if factor.space_before or (is_between_clues and factor.sign is :small_x | :capital_x) {
      text.add(" ")
    }

    text.add("{factor.sign.text}{if factor.space_after { " " } else { "" }}{typed}")
    meant = :product(meant, formula)
  }

  expect parse(text) == meant and parse("{text}+{text.size}") == :sum(meant, :number(text.size))
}
