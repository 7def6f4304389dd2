import server/scenarios { kill, start }
import ./account { joined }
import ./fixtures { drafted }
import ./main { play }

with scenarios

test "the server refuses a formula that's unreadable, inexact or uses a later clue" {
  play(() => {
    trail = drafted(joined("ann"))
    expect trail.set_formula(trail.chapel, "A * 219 - 876") fails e
      and e.message == "A formula can only add and multiply."
    expect trail.set_formula(trail.chapel, "A * 218 + 1010") fails e
      and e.message == "That comes to 412376, which is 1 short of 412 377."
    expect trail.set_formula(trail.chapel, "C * 214 + 1283") fails e
      and e.message.starts_with("Clue C isn't at an earlier stop")
    expect trail.set_formula(trail.quay, "A * 216 + 1783") fails e
      and e.message.starts_with("Clue A isn't at an earlier stop")
    expect formula_text(trail.workbench().course, trail.chapel) == "A × 218 + B × 84 + 3"
  })
}

test "a formula as long and deep as they come is still there after a restart" {
  play(() => {
    trail = drafted(joined("ann"))
    longest: Text = "A × 218{" × 1".repeat(25)} + 1011"
    trail.set_formula(trail.chapel, longest)
    kill()
    start([])
    expect formula_text(trail.workbench().course, trail.chapel) == longest
  })
}
