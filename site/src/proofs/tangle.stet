// The steps that count an answer's letters and cables. Nothing here runs.
part of tangle

// An answer has a cable in every socket, and uses the cable of every letter on the left.
internal proof fn answer_uses_every_end(tangle: Tangle, words: [Text], wiring: [Patch]) {
  require is_answer(tangle, words, wiring)
  claim every to: Panel { wiring[to].cables.size == tangle.socket_count(to) }
  claim every cable in 0..tangle.letters.size {
    any patch in wiring { patch.cables.has(cable) }
  }

  prove every to: Panel { wiring[to].cables.size == tangle.socket_count(to) } by {
    counted_by_panel(tangle, wiring[to].cables)
  }

  joined_patches(tangle, wiring)
  pigeonhole_in_range(
    wiring.flat_map(patch => patch.cables),
    cable => cable,
    0,
    tangle.letters.size,
  )
}

spec fn char_on(tangle: Tangle, cable: Int) -> u8 {
  if 0 <= cable < tangle.letters.size { tangle.letters[cable].char } else { 0 }
}

// Patches that share no cable, laid end to end, are different cables that spell all their words.
proof fn joined_patches(tangle: Tangle, patches: [Patch]) {
  require patches.size <= panel_count
  require every to in 0..patches.size {
    fits_panel(tangle, to, patches[to])
      and every above in 0..to { are_apart(patches[above], patches[to]) }
  }

  spec cables = patches.flat_map(patch => patch.cables)
  claim cables.size == patches.sum(patch => patch.cables.size)
  claim cables.all_distinct(cable => cable)
  claim every cable in cables { 0 <= cable < tangle.letters.size }
  claim cables.map(cable => char_on(tangle, cable)) == patches.flat_map(patch => patch.word.bytes)

  if patches.size > 0 { joined_patches(tangle, patches[..patches.size - 1]) }
}

proof fn each_is_used_once(cables: [Int], count: Int) {
  require cables.size == count and cables.all_distinct(cable => cable)
  require every cable in cables { 0 <= cable < count }
  claim is_permutation(cables, range_list(0, count))

  pigeonhole_in_range(cables, cable => cable, 0, count)
  prove every cable in 0..count {
    cables.count_of(cable) == 1 and range_list(0, count).count_of(cable) == 1
  }
}

internal proof fn counted_by_panel(tangle: Tangle, cables: [Int]) {
  require every cable in cables { 0 <= cable < tangle.letters.size }
  claim cables.size
    == tangle.count_from(0, cables)
      + tangle.count_from(1, cables)
      + tangle.count_from(2, cables)
      + tangle.count_from(3, cables)
}
