import ./helpers { ring_game }

test "a dealt tangle has the room's words and its style's bundles" {
  parts = deal(Job { room: :closet, number: 35 }).words().list()
  expect parts[..4].all(word => word.size == 3 and words.everyday.has(word))
  expect parts[4..].all(row => row.bytes.sorted() == "0111".bytes)
}

test "a tangle is unfair if a word could light that leaves only rare ones" {
  tangle = ring_game(["SLIM", "LOCK", "COVE", "HEAT"]).tangle
  expect not has_no_trap(solver.solve(tangle, words.built_in))
  expect not is_fair(tangle)
}
