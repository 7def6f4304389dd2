// The parts of a course that a setter's forms edit. The page and the server have to agree on how
// they're taken from the course, since that's how an edit from another device is noticed.
import ./course { Directions, Name, Plaque, Stop }
import ./grid { GridText }

pub data StopDetails { name: Name, grid: GridText, directions: Directions }

pub fn StopDetails.new(stop: Stop) -> StopDetails {
  StopDetails { name: stop.name, grid: grid.text(stop.grid), directions: stop.directions }
}

pub fn StopDetails.to_stop(self, id: Str, plaques: [Plaque]) -> Stop {
  number = grid.parse(@grid) else panic("a GridText can be parsed")
  Stop { id, name: @name, grid: number, directions: @directions, plaques }
}
