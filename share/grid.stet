// Six-figure grid numbers: three digits east and then three north, in steps of 100 m.

pub type Grid = Int where 1 <= it <= 999_999

// A setter has to type all six digits, so that one that she drops doesn't move a stop unnoticed.
pub type GridText = Text
  where it.replace(" ", "").size == 6 and not it.has(',') and parse(it) is not none,
    "Enter six digits, such as 412 377."

pub fn text(grid: Grid) -> Text { "{(grid / 1000).zero_pad(3)} {(grid % 1000).zero_pad(3)}" }

// Reads "412 377", or "412,377" as a calculator shows it. Leading zeros may be left off.
pub fn parse(typed: Str) -> Grid? {
  digits = typed.replace(" ", "").replace(",", "")
  Grid.of(try digits.parse_digits(10))
}

expect text(12_007) == "012 007"
expect parse(each("012 007", "12007", " 12,007 ")) == 12_007
expect parse(each("", "0", "-5", "1.5", "1234567", "412 37a")) is none

test "every grid number reads back, as it's shown or as it's worked out" (grid: Grid) {
  expect parse(text(grid)) == grid and parse("{grid}") == grid and parse(grid.with_commas()) == grid
}
