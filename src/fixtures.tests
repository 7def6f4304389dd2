// The trail that most scenes start from, which Ann sets through the server's own calls.
import calls { Edit, Seen }
import server/scenarios { TestClient }
import ../share/course { Name }
import ../share/details { ClueDetails, PlaqueDetails, formula_text }
import ../share/formula { Number }
import ./account { joined }
import ./example
import ./formulas
import ./plaques
import ./publishing
import ./route { Route }
import ./seeking
import ./setting { Cover, Workbench, bench_of, harbor }
import ./stops { place }
import ./walk { Verdict }

// A trail's id, and those of its stops and plaques.
pub data Harbor {
  setter: TestClient,
  id: Text,
  quay: Text,
  chapel: Text,
  beacon: Text,
  bell: Text,
  bench: Text,
  tablet: Text,
}

pub fn plaque_of(name: Name, clues: [(Text, Number)]) -> PlaqueDetails {
  PlaqueDetails {
    name,
    clues: clues.map(((question, answer)) => ClueDetails {
      id: "new {question}",
      question,
      answer,
    }),
  }
}

// At the quay, the bell has A = 1887 and the bench has B = 12. At the chapel, the tablet has
// C = 1921 and D = 34.
pub fn drafted(setter: TestClient) -> Harbor {
  id = setter.send(Server.setting.create(harbor))
  quay = setter.send(Server.stops.add(id, place("Old Quay", "409 375")))
  chapel = setter.send(Server.stops.add(id, place("Sailors' Chapel", "412 377")))
  beacon = setter.send(Server.stops.add(id, place("The Beacon", "415 381")))
  bell = setter.send(Server.plaques.add(id, quay, plaque_of("Fog bell", [("Year cast", 1887)])))
  bench = setter.send(Server.plaques.add(id, quay, plaque_of("Bench", [("Crew saved", 12)])))
  on_tablet = plaque_of("Tablet", [("Year unveiled", 1921), ("Names listed", 34)])
  tablet = setter.send(Server.plaques.add(id, chapel, on_tablet))

  trail = Harbor { setter, id, quay, chapel, beacon, bell, bench, tablet }
  trail.set_formula(chapel, "A * 218 + B * 84 + 3")
  trail.set_formula(beacon, "A * 200 + C * 19 + D * 43 + 20")
  trail
}

pub fn published(setter: TestClient) -> Harbor {
  trail = drafted(setter)
  trail.publish()
  trail
}

// The example, published. It has the Ropewalk and the Customs House too, and its plaques' ids are
// their names.
pub fn published_example(setter: TestClient) -> Harbor {
  trail = Harbor {
    setter,
    id: setter.send(Server.example.copy_to_draft()),
    quay: "quay",
    chapel: "chapel",
    beacon: "beacon",
    bell: "Fog bell",
    bench: "Lifeboat bench",
    tablet: "Slate tablet",
  }

  trail.publish()
  trail
}

pub fn Harbor.workbench(self) -> Workbench { bench_of(@setter, @id) }

pub fn Harbor.show_digit_sums(self, shows_digit_sums: Bool) {
  was = @workbench().cover
  _ = @setter.send(Server.setting.change_cover(@id, Edit.of(was, Cover {
    ..was,
    shows_digit_sums,
  })))
}

pub fn Harbor.set_formula(self, stop_id: Str, text: Text) {
  was = formula_text(@workbench().course, stop_id)
  _ = @setter.send(Server.formulas.set(@id, stop_id, Edit.of(was, text)))
}

pub fn Harbor.publish(self, message: Str = "") {
  @setter.send(Server.publishing.publish(@id, Seen.of(@workbench().revision), message))
}

pub fn Harbor.discard(self) {
  @setter.send(Server.publishing.discard_changes(@id, Seen.of(@workbench().revision)))
}

pub fn Harbor.set_first_answer(self, plaque_id: Str, answer: Number) {
  was = PlaqueDetails(plaques.find(@workbench().course, plaque_id))
  var now = copy was
  now.clues[0].answer = answer
  _ = @setter.send(Server.plaques.change(@id, plaque_id, Edit.of(was, now)))
}

pub fn Harbor.lose(self, plaque_id: Str) {
  @setter.send(Server.publishing.mark_gone(@id, plaque_id))
}

pub fn Harbor.close(self, stop_id: Str) { @setter.send(Server.publishing.close_stop(@id, stop_id)) }

pub fn Harbor.reopen(self, stop_id: Str) {
  @setter.send(Server.publishing.reopen_stop(@id, stop_id))
}

pub fn Harbor.remove(self, plaque_id: Str) {
  seen = Seen.of(plaques.find(@workbench().course, plaque_id))
  @setter.send(Server.plaques.remove(@id, seen))
}

// Has someone join, and walk until they've reached this many stops.
pub fn Harbor.seeker(self, name: Str, reached: Size = 1) -> TestClient {
  seeker = joined(name)
  seeker.send(Server.seeking.start(@id))
  for number in ["412377", "415381"][..reached - 1] { _ = @try_number(seeker, number) }
  seeker
}

pub fn Harbor.route_of(self, seeker: TestClient) -> Route {
  seeker.send(Server.seeking.outing(@id)).progress?.route else panic("they haven't started")
}

pub fn Harbor.try_number(self, seeker: TestClient, number: Str) -> Verdict {
  shown = @route_of(seeker)
  toward = shown.heading.map(heading => Int(heading.serial))
  seeker.send(Server.seeking.try_number(@id, shown.stops.size, number, toward))
}
