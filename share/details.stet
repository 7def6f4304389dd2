// The parts of a course that a setter's forms edit. The page and the server have to agree on how
// they're taken from the course, since that's how an edit from another device is noticed.
import ./course { Course, Directions, Name, Plaque, Question, Stop }
import ./formula { Number }
import ./grid { GridText }

pub data StopDetails { name: Name, grid: GridText, directions: Directions }

pub fn StopDetails.new(stop: Stop) -> StopDetails {
  StopDetails { name: stop.name, grid: grid.text(stop.grid), directions: stop.directions }
}

pub fn StopDetails.to_stop(self, id: Str, plaques: [Plaque]) -> Stop {
  number = grid.parse(@grid) else panic("a GridText can be parsed")
  Stop { id, name: @name, grid: number, directions: @directions, plaques }
}

// A clue's id is its letter. A new row has any other id, and is given a letter when it's saved.
pub data ClueDetails { key id: Text, question: Question, answer: Number }
pub data PlaqueDetails { name: Name, clues: List<ClueDetails> }

pub const max_clues = 4  // on one plaque

pub fn PlaqueDetails.new(plaque: Plaque) -> PlaqueDetails {
  clues = plaque.clues.map(clue => ClueDetails {
    id: clue.letter,
    question: clue.question,
    answer: clue.answer,
  })

  PlaqueDetails { name: plaque.name, clues }
}

pub fn formula_text(course: Course, stop_id: Str) -> Text {
  course.formulas.get(stop_id)?.text() else ""
}
