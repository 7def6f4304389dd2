// Clues' letters. A formula or a note names a clue by its letter alone, so no two may share one.
import ../share/course { Clue, Landmark, Plaque, Stop, is_marking }

// Letters run as a spreadsheet's columns do: A to Z, and then AA, AB and so on.
// allow(deep-input): each level divides the index by 26.
pub fn letter_at(index: Size) -> Text {
  claim terminates
  claim ordinal(result) == index + 1

  last = Char(u8('A' + index % 26))
  if index < 26 { "{last}" } else { "{letter_at(index / 26 - 1)}{last}" }
}

expect [0, 25, 26, 27, 701, 702].map(index => letter_at(index))
  == ["A", "Z", "AA", "AB", "ZZ", "AAA"]

// A is the 1st letter to be handed out, and AA the 27th.
pub spec fn ordinal(letter: [u8]) -> Int {
  claim result >= 0

  last = letter.last() else return 0
  ordinal(letter[..letter.size - 1]) * 26 + max(0, Int(last) - 'A' + 1)
}

fn is_handed_out(letter: [u8], letters_used: Size) -> Bool {
  claim result == (ordinal(letter) <= letters_used)

  var so_far = 0
  for done, byte in letter {
    invariant so_far == min(ordinal(letter[..done]), letters_used + 1)

    so_far = min(so_far * 26 + max(0, Int(byte) - 'A' + 1), letters_used + 1)
  }

  so_far <= letters_used
}

// These count the clues that have a letter.
pub spec fn among_clues(clues: [Clue], letter: Text) -> Int {
  clues.count(clue => clue.letter == letter)
}

pub spec fn among_plaques(plaques: [Plaque], letter: Text) -> Int {
  claim result >= 0

  plaques.sum(plaque => among_clues(plaque.clues, letter))
}

pub spec fn among_stops(stops: [Stop], letter: Text) -> Int {
  claim result >= 0

  stops.sum(stop => among_plaques(stop.plaques, letter))
}

pub spec fn are_distinct(stops: [Stop]) -> Bool {
  every letter: Text { among_stops(stops, letter) <= 1 }
}

// They're distinct, and have all been handed out, so no new clue's letter can clash with one.
pub spec fn are_unique(stops: [Stop], letters_used: Size) -> Bool {
  every letter: Text {
    among_stops(stops, letter) <= if ordinal(letter) <= letters_used { 1 } else { 0 }
  }
}

// are_unique, in a form that can run.
pub fn check_unique(stops: [Stop], letters_used: Size) -> Bool {
  claim result == are_unique(stops, letters_used)

  letters = in_order(stops)
  Set.of(letters).size == letters.size
    and letters.all(letter => is_handed_out(letter, letters_used))
}

fn in_order(stops: [Stop]) -> List<Text> {
  claim every letter: Text { result.count_of(letter) == among_stops(stops, letter) }

  var letters = List<Text>()
  for stop in stops {
    for plaque in stop.plaques {
      for clue in plaque.clues { letters.push(clue.letter) }
    }
  }

  letters
}

pub proof fn marking_keeps_letters(was: [Stop], now: [Stop], landmark: Landmark, is_lost: Bool) {
  require is_marking(was, now, landmark, is_lost)
  claim every letter: Text { among_stops(now, letter) == among_stops(was, letter) }
}
