test "each tunnel opens from a wall onto clear air" {
  valley = Valley.numbered(each(0..valley_count))
  for portal in [valley.entrance, valley.exit] {
    expect valley.land.height(portal.at + direction(portal.inward) * 30) > portal.height
    for distance in 0..120 {
      at = portal.at - direction(portal.inward) * F32(distance)
      expect valley.land.lowest_track(at) <= portal.point().z
    }
  }
}

test "track keeps above the lake and the roofs" {
  land = Valley.numbered(each(0..valley_count)).land
  expect land.height(land.lake.at) < 0 and land.lowest_track(land.lake.at) == 100
  expect land.height(land.village.at) < 12 and land.lowest_track(land.village.at) == 2200
}
