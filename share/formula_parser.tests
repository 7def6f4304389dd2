test "any usual times sign will do, with or without spaces" {
  expect parse(each("A × 12 + 5", "a*12+5", " a x 12 + 5 ", "A X12+005")).text() == "A × 12 + 5"
  expect parse("x x x").text() == "X × X"
}

fn reason_for(text: Str) -> Text {
  _ = parse(text) catch refusal { return refusal.reason }
  "none"
}

test "a mistake is explained" {
  expect reason_for(each("A - 1", "-1", "A / 2", "(A − 1)"))
    == "A formula can only add and multiply."
  expect reason_for(each("A * 1.5", "1,000")) == "Use whole numbers, with no points or commas."
  expect reason_for(each("", "A +", "()", "é")) == "A clue's letter or a number is missing."
  expect reason_for(each("2A", "A B", "A(B)")) == "Put + or × between one part and the next."
  expect reason_for("(A + B") == "A bracket hasn't been closed."
  expect reason_for(each("1000000", "9".repeat(30))) == "Keep each number under a million."
  expect reason_for(each("(".repeat(120), "A + ".repeat(30) + "1")).starts_with("That's too long")
  expect reason_for("A + ".repeat(29) + "12") == "none"
}

test "no text makes it panic" (text: Text) { _ = reason_for(text) }
