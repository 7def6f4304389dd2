// The formulas in a setter's draft.
import calls { Edit }
import server/backend { User }
import ../share/course { answers_before, meets_the_rules }
import ../share/details { formula_text }
import ../share/faults
import ../share/formula { Formula }
import ../share/formula_parser
import ./access
import ./impact
import ./proposals
import ./state { State }
import ./stops

// `working` is the formula with the answers filled in. `back_to` names a stop that seekers may have
// to go back to, and `sent_back` counts those who would have to, for a stop that they missed.
pub data Suggestion {
  key text: Text,
  working: Text,
  keeps_old_terms: Bool,
  back_to: Text?,
  sent_back: Int,
}

export query suggest(user: User, db: State, id: Text, stop_id: Text) -> List<Suggestion> {
  claim if succeeds { access.has_set(db, user, id) }

  // Each suggestion is right, and passes the same test for secrets as a formula that she saves.
  claim if succeeds {
    every suggestion in result {
      any formula: Formula {
        formula.text() == suggestion.text
          and db.draft(id) is some(draft)
          and any at, stop in draft.course.stops {
            stop.id == stop_id
              and meets_the_rules(formula, draft.course.stops, at)
              and db.keeps_secrets(id, formula, stop)
          }
      }
    }
  }

  course = access.own_draft(db, user, id).course
  position = stops.position_of(course, stop_id)
  published_answers = access.published_answers(db, user, id)
  parties = impact.parties_on(db, user, id)
  proposals.for_stop(course, position, published_answers).map(proposal => Suggestion {
    text: proposal.formula.text(),
    working: proposal.formula.text(answers_before(course.stops, position)),
    keeps_old_terms: proposal.keeps_old_terms,
    back_to: if proposal.earliest_stop + 1 < position {
      course.stops[proposal.earliest_stop].name
    } else {
      none
    },
    sent_back: impact.count_sent_back_by(proposal.formula, position, parties, course),
  })
}

// Only a right formula that gives nothing away is saved. A later edit to the draft may make it
// wrong, but a later answer that matches a number in it doesn't.
export mutation set(user: User, edit db: State, id: Text, stop_id: Text, text: Edit<Text>) -> Text {
  var draft = access.own_draft(db, user, id)
  position = stops.position_of(draft.course, stop_id)
  typed = text.over(formula_text(draft.course, stop_id))
  formula = formula_parser.parse(typed) catch unreadable { fail calls.invalid(unreadable.reason) }
  published_answers = access.published_answers(db, user, id)
  if faults.refusal(formula, draft.course, position, published_answers) is some(reason) {
    fail calls.invalid(reason)
  }

  draft.course.formulas[stop_id] = formula
  access.save_draft(edit db, user, id, draft)
  formula.text()
}
