// Reads a formula as a setter types it, such as "(a + b) * 12 + c".
import scan { Scanner }
import ./formula { Formula, Number }

pub data Unreadable { reason: Text }

// This counts all but the spaces, so that a formula still fits once it has been tidied.
const max_length = 60

const digits = ascii_set_where(c => c is '0'..='9')
const letters = ascii_set_where(c => c is 'a'..='z' | 'A'..='Z')

pub fn is_too_long(text: Str) -> Bool {
  claim if text.size <= 60 { not result }

  text.replace(" ", "").char_count() > max_length
}

pub fn parse(text: Str) -> Formula fails Unreadable {
  if is_too_long(text) {
    fail Unreadable {
      reason: "That's too long to work out on a walk. Keep it to {max_length} characters.",
    }
  }

  var input = scan.new(text)
  formula = parse_sum(edit input)
  if input.skip_to_token() is not none {
    fail unexpected(input, "Put + or × between one part and the next.")
  }

  formula
}

// allow(may-not-terminate): each level takes a bracket, and a formula's length is limited.
fn parse_sum(edit input: Scanner) -> Formula {
  var formula = parse_product(edit input)
  while input.eat_token("+") { formula = :sum(formula, parse_product(edit input)) }
  formula
}

// An x is a clue's letter where a value is due, and a times sign after one.
fn parse_product(edit input: Scanner) -> Formula {
  var formula = parse_factor(edit input)
  while ["×", "*", "x", "X"].any(sign => input.eat_token(sign)) {
    formula = :product(formula, parse_factor(edit input))
  }

  formula
}

fn parse_factor(edit input: Scanner) -> Formula {
  if input.eat_token("(") {
    inner = parse_sum(edit input)
    if not input.eat_token(")") { fail unexpected(input, "A bracket hasn't been closed.") }
    return inner
  }

  letter = eat_clue(edit input)
  if not letter.is_empty() { return :clue(letter.upper_ascii()) }

  figures = input.eat_word(digits)
  if figures.is_empty() {
    fail unexpected(input, "A clue's letter or a number is missing.")
  }

  :number(read_number(figures) else fail Unreadable { reason: "Keep each number under a million." })
}

// Leaves the last of several letters if it's a times sign, as in "Ax218" or "Ax(B + 1)".
fn eat_clue(edit input: Scanner) -> Text {
  var ahead = copy input
  word = ahead.eat_word(letters)
  ends_in_sign = word.size >= 2
    and word[word.size - 1] is 'x' | 'X'
    and ahead.skip_to_token() is some('0'..='9' | '(')
  clue = if ends_in_sign { word.first_bytes(word.size - 1) } else { word }
  _ = input.eat_token(clue)
  clue
}

fn read_number(figures: Str) -> Number? { Number.of(try figures.to_int()) }

// Explains a sign that formulas don't have, if that's what comes next.
fn unexpected(input: Scanner, otherwise: Str) -> Unreadable {
  reason = match input.peek() {
    some('-' | '−' | '/' | '÷' | '^') => "A formula can only add and multiply."
    some('.' | ',') => "Use whole numbers, with no points or commas."
    else => otherwise
  }

  Unreadable { reason }
}
