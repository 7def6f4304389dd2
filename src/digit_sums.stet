// The sum of an answer's digits, by which a seeker can catch a misreading.
import ../share/formula { Number }

// An answer with one digit has none, since its sum would be the answer itself.
pub fn hint_for(answer: Number) -> Int? {
  claim if answer < 10 { result is none } else { result == sum_of_digits(answer) }
  claim result != Int(answer)

  if answer < 10 { return none }
  var rest: Int = answer, sum = 0
  while rest > 0 {
    invariant 0 <= rest <= answer and sum + sum_of_digits(rest) == sum_of_digits(answer)

    sum += rest % 10
    rest /= 10
  }

  sum
}

pub spec fn sum_of_digits(number: Int) -> Int {
  [1, 10, 100, 1000, 10_000, 100_000].sum(place => number / place % 10)
}
