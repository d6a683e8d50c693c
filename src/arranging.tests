import sim
import tasks
import ./limits { Share }

// Whether the check lets this order of "aaabb" through, when half of the first four have to be b.
fn is_confirmed(order: [Size]) -> Bool {
  sim.allow_panics(1)
  picks = order.map(item => Pick { item, reason: none })
  limits = [Limit.at_least('b', Share(1, 2))]
  tasks.isolated(() => confirm("aaabb".char_list(), limits, 4, picks)) catch _ { return false }
  true
}

test "the check on every call stops an order that breaks a limit, at the top or at the last covered depth" {
  expect is_confirmed([0, 3, 1, 4, 2])
  expect not is_confirmed([0, 1, 3, 4, 2])
  expect not is_confirmed([0, 3, 1, 2, 4])
}

test "the check on every call stops an order that loses, repeats or swaps items" {
  expect not is_confirmed([0, 3, 1, 4])
  expect not is_confirmed([0, 3, 1, 4, 1])
  expect not is_confirmed([0, 3, 2, 4, 1])
}
