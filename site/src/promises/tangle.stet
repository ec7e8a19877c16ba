// What the player is promised of any answer. Nothing here runs.
part of tangle

// In any answer, the letters on the right are exactly those on the left, counting repeats.
pub proof fn letters_are_kept(tangle: Tangle, words: [Text], wiring: [Patch]) {
  require is_answer(tangle, words, wiring)
  claim is_permutation(
    wiring.flat_map(patch => patch.word.bytes),
    tangle.letters.map(letter => letter.char),
  )

  spec cables = wiring.flat_map(patch => patch.cables)
  spec all = range_list(0, tangle.letters.size)
  joined_patches(tangle, wiring)
  each_is_used_once(cables, tangle.letters.size)

  // The cables on the right are those on the left in another order, and so are their letters.
  permutation_map(cables, all, cable => char_on(tangle, cable))
  prove all.map(cable => char_on(tangle, cable)) == tangle.letters.map(letter => letter.char)
}
