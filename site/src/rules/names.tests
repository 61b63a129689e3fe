import ./landscapes { Landscape }
import ./world { World }

fn names_on(world: World) -> List<Text> { world.people.map(someone => of_person(someone.id)) }

test "the first valley's 326 people have 326 names" {
  expect Set.of(names_on(Landscape.valley.create(2))).size == 326
}
