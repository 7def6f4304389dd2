// The sum of an answer's digits, by which a seeker can catch a misreading.
import ../share/formula { Number }

// An answer with one digit has none, since its sum would be the answer itself.
pub fn hint_for(answer: Number) -> Int? {
  if answer < 10 { return none }
  var rest: Int = answer, sum = 0
  while rest > 0 {
    sum += rest % 10
    rest /= 10
  }

  sum
}
