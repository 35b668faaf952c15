const pair = Rack { id: 7, tube_count: 2, capacity: 100 }

fn Collector.fill_fresh(edit self, to: Volume) { @pour(@fresh_tube() else panic("no tube"), to) }

fn loaded() -> Collector {
  var collector = Collector.new()
  expect collector.load_rack(pair)
  collector
}

test "liquid is booked to the waste or to the tube that got it" {
  var collector = loaded()
  collector.discard(30)
  collector.fill_fresh(50)
  collector.pour(collector.current_tube() else panic("no tube"), 80)
  collector.discard(85)
  expect collector.current_tube() is none
  collector.fill_fresh(200)

  expect collector.waste == 35 and collector.pumped == 200
  expect collector.tubes.map(t => (t.place.position, t.from, t.to)) == [(1, 30, 80), (2, 85, 200)]
  expect collector.tubes.map(tube => tube.has_overflowed()) == [false, true]
  expect collector.fresh_tube() is none and collector.tubes_left() == 0
}

test "there are no tubes without a rack" {
  var collector = loaded()
  collector.fill_fresh(10)
  collector.remove_rack()
  expect collector.current_tube() is none and collector.fresh_tube() is none
  expect collector.tubes_left() == 0
}

test "a new rack starts at its first tube, and one that comes back goes on after its last" {
  var collector = loaded()
  collector.fill_fresh(10)
  expect collector.load_rack(Rack { ..pair, id: 8 }) and collector.current_tube() is none
  expect collector.fresh_tube()?.place == Place { rack: 8, position: 1 }
  collector.fill_fresh(20)
  expect collector.load_rack(pair)
  expect collector.fresh_tube()?.place == Place { rack: 7, position: 2 }
}

test "a rack can't come back without the tubes that were used" {
  var collector = loaded()
  collector.fill_fresh(10)
  collector.fill_fresh(20)
  expect not collector.load_rack(
    each(Rack { ..pair, tube_count: 1 }, Rack { ..pair, capacity: 99 })
  )
  expect collector.rack == pair
}
