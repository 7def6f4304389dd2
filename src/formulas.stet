// The formulas in a setter's draft.
import calls { Edit }
import server/backend { User }
import ../share/details { formula_text }
import ../share/faults
import ../share/formula_parser
import ./access
import ./state { State }
import ./stops

// Only a right formula is saved, though a later edit to the draft may make it wrong.
export mutation set(user: User, edit db: State, id: Text, stop_id: Text, text: Edit<Text>) -> Text {
  var draft = access.own_draft(db, user, id)
  position = stops.position_of(draft.course, stop_id)
  typed = text.over(formula_text(draft.course, stop_id))
  formula = formula_parser.parse(typed) catch unreadable { fail calls.invalid(unreadable.reason) }
  if faults.explain(formula, draft.course, position) is some(fault) { fail calls.invalid(fault) }

  draft.course.formulas[stop_id] = formula
  access.save_draft(edit db, user, id, draft)
  formula.text()
}
