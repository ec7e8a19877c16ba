import ./jobs { Job, Room }

test "each bundle has a strand for each cable, from its own collar to its own collar" {
  set_time_limit(2m)

  job = Job { room: each(Room.closet, Room.office, Room.exchange), number: each(1..=40) }
  is_narrow = each(false, true)
  tangle = job.tangle()
  size = job.room.word_size
  layout = if is_narrow { Layout.narrow(size) } else { Layout.wide(size) }
  bundles = tie_bundles(tangle, layout, job.seed())
  expect bundles.sum(bundle => bundle.strands.size) == 4 * size

  for bundle in bundles {
    expect bundle.strands.size == tangle.bundles[bundle.from][bundle.to]
    for strand in bundle.strands {
      reach = layout.collar_height() / 2.0
      expect strand[0].distance_to(layout.collar(:left, bundle.from)) < reach
      expect strand[spine_steps].distance_to(layout.collar(:right, bundle.to)) < reach
      expect strand.all(point => 0.0 < point.y < layout.height() + 20.0)
    }
  }
}
