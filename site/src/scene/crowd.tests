test "a sale tosses its price in eggs to the seller, and one length of cloth to the buyer" {
  var crowd = Crowd()
  crowd.figures[1] = Figure { at: vec2(10, 5) }
  crowd.figures[2] = Figure { at: vec2(20, 5) }
  sale = Sale { buyer: 1, seller: 2, place: 0, price: 3 }
  expect crowd.handover(sale, 0).map(item => item.kind) == [:egg, :egg, :egg, :cloth]
  expect crowd.handover(sale, 0).map(item => item.at.x) == [10, 10, 10, 20]
  expect crowd.handover(sale, 1).map(item => item.at.x) == [20, 20, 20, 10]
}
