import ../sample
import ./fixtures

test "a studio like the sample is planned and ranked at once, and a linked one isn't" {
  var worn = copy sample.studio
  for id, each_mold in sample.studio.molds {
    for at in 0..each_mold.cavities.size { worn.set_condition(id, at, :plugged("")) }
  }

  expect is_quick_to_rank(worn, worn.orders.values())
  linked = fixtures.linked_studio(1)
  expect not is_quick_to_rank(linked, linked.orders.values())

  expect is_quick_to_plan(worn, worn.orders.values())
  busy = fixtures.linked_studio(20)
  expect not is_quick_to_plan(busy, busy.orders.values())
}
