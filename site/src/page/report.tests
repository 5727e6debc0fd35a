test "the headlines tell the story of a year, in order" {
  var world = World.under_way(), told = List<Text>()
  for _ in 0..210 {
    world.run(1)
    gist = headline(world).words().list().last() else ""
    if not told.has(gist) { told.push(gist) }
  }

  expect told == ["family.", "empty.", "doors.", "who.", "rob.", "it."]
}
