import sim
import tasks
import ./limits { Share }

const five_items = "aaabb".char_list()

// Half of the first four have to be b.
const half_b = [Limit.at_least('b', Share(1, 2))]

// Whether a check lets this order of the five items pass.
fn passes(order: [Size], check: fn([Pick])) -> Bool {
  sim.allow_panics(1)
  picks = order.map(item => Pick { item, reason: none })
  tasks.isolated(() => check(picks)) catch _ { return false }
  true
}

fn has_right_items(order: [Size]) -> Bool {
  passes(order, picks => confirm_items(five_items, picks))
}

fn is_within_limits(order: [Size]) -> Bool {
  passes(order, picks => confirm_limits(five_items, half_b, 4, picks))
}

test "the check on every call stops an order that breaks a limit, early or at the last depth" {
  expect is_within_limits([0, 3, 1, 4, 2])
  expect not is_within_limits([0, 1, 3, 4, 2])
  expect not is_within_limits([0, 3, 1, 2, 4])
}

test "the check on every call stops an order that loses, repeats or swaps items" {
  expect has_right_items([0, 3, 1, 4, 2])
  expect not has_right_items([0, 3, 1, 4])
  expect not has_right_items([0, 3, 1, 4, 1])
  expect not has_right_items([0, 3, 2, 4, 1])
}
