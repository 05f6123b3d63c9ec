fn ama() -> Stall {
  Stall { id: 1, seller: "Ama", first_measure: :heap, joined: 0 }
}

test "a weighing holds from its week until the next one, in whatever order they're written" {
  var stall = ama()
  stall.weigh(:heap, 5, 800)
  stall.weigh(:heap, 2, 1000)
  expect stall.weighing(:heap, 1) is none
  expect stall.weighing(:heap, 4) == Weighing { week: 2, grams: 1000 }
  expect stall.weighing(:heap, 5) == Weighing { week: 5, grams: 800 }
  stall.weigh(:heap, 5, none)
  expect stall.weighing(:heap, 9) == Weighing { week: 2, grams: 1000 }
}

test "a heap's weight stays with the heap when the entry is changed to a bowl" {
  var stall = ama()
  stall.log(0, :sold(Sale { price: 20, measure: :heap }))
  stall.weigh(:heap, 0, 1000)
  stall.log(0, :sold(Sale { price: 20, measure: :bowl }))
  expect stall.measure_in(3) == :bowl
  expect stall.weighing(:bowl, 0) is none
}

test "the last sale is found across weeks with none" {
  var stall = ama()
  sale = Sale { price: 20, measure: :heap }
  stall.log(1, :sold(sale))
  stall.log(2, :away)
  expect stall.sale_before(1) is none
  expect stall.sale_before(4) == (1, sale)
}

test "a seller who leaves stays for a week that has notes on her" {
  var stall = ama()
  stall.leave(3)
  expect stall.is_on_round(2) and not stall.is_on_round(3)
  stall.weigh(:heap, 3, 900)
  stall.leave(3)
  expect stall.is_on_round(3) and not stall.is_on_round(4)
}

test "a seller can leave and come back more than once" {
  var stall = ama()
  stall.leave(2)
  stall.rejoin(4)
  stall.leave(4)
  stall.rejoin(6)
  stall.leave(7)
  stall.rejoin(7)
  weeks: List<Week> = [0, 1, 2, 3, 4, 5, 6, 7]
  expect weeks.filter(week => stall.is_on_round(week)) == [0, 1, 6, 7]
  expect weeks.filter(week => stall.is_leaving(week)) == [1]
}
