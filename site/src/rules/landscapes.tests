import ./wayfinding

test "the valley's fords join all of its banks, and the other river has no way across" {
  seed = each(0..20)
  for (landscape, is_joined) in [(Landscape.valley, true), (Landscape.banks, false)] {
    world = landscape.create(seed)
    reach = wayfinding.Reach(world.land, world.villages[0].place, 100_000)
    expect world.villages.all(village => reach.minutes_to(village.place) is not none) == is_joined
  }
}
