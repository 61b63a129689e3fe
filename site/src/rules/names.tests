import ./landscapes { Landscape }
import ./world { World }

fn names_on(world: World) -> List<Text> { world.people.map(someone => of_person(someone.id)) }

test "the first valley's 326 people have 326 names" {
  expect Set.of(names_on(Landscape.valley.create(2))).size == 326
}

test "2,000 people have 2,000 names that never change, however many have come and gone before" {
  var world = Landscape.valley.create(2)
  first_names = names_on(world)
  site = world.villages[27].place
  for _ in 0..each(0, 500) {
    world.paint(site, :grass)
    expect world.found_village(site)
  }

  while world.people.size < 2000 { expect world.add_peddler(site) }
  expect Set.of(names_on(world)).size == 2000
  expect names_on(world)[..297] == first_names[..297]
}

// A teller is still named after their village has gone.
test "no name is ever given twice" (start: u32) {
  ids = List.filled_by(3000, k => k) + List.filled_by(3000, k => 3000 + Int(start) + k)
  expect Set.of(ids.map(id => of_person(id))).size == 6000
}

expect [0, 322, 323, 2261].map(id => of_person(id))
  == ["Agnes Webb", "Rose Fox", "Agnes Cooper", "Agnes Webb no. 2"]

test "no village's name is ever given twice" (start: u32) {
  ids = List.filled_by(500, k => k) + List.filled_by(500, k => 500 + Int(start) + k)
  expect Set.of(ids.map(id => of_village(id))).size == 1000
}

test "no market can have a village's name, however many names are taken" {
  var land = Land(), taken = List<Text>()
  for cell, ground in [Ground.bridge, Ground.ford, Ground.river] { land.cover(cell, ground) }
  land.cover(50, :woods)
  while taken.last() != "Cross 0" { taken.push(of_place(land, 0, taken)) }
  expect taken.size == 23 * 10 + 1
  for id in 0..1000 { expect not taken.has(of_village(id)) }
}

expect [0, 1, 202, 203].map(id => of_village(id))
  == ["Applethorpe", "Barcote", "Shelmere", "Applethorpe no. 2"]
