// The steps by which the advice is proved. Nothing here runs.
part of advice

spec fn is_filled(game: Game, pencil: Pencil, end: Int) -> Bool {
  every place in 0..end {
    pencil.char_at(game, Socket { panel: pencil.panel, place }) is not none
  }
}

spec fn are_in_order(sockets: [Socket], end: Int) -> Bool {
  every later in 0..sockets.size {
    0 <= sockets[later].place < end
      and every earlier in 0..later { sockets[earlier].place < sockets[later].place }
  }
}

spec fn cables_at(cables: [Int], sockets: [Socket]) -> [Int] {
  sockets.map(socket => cables.get(socket.place) else 0)
}

// Some of a panel's cables take no more from any bundle than all of them do.
proof fn part_of_patch(tangle: Tangle, cables: [Int], sockets: [Socket], end: Int) {
  require 0 <= end <= cables.size and are_in_order(sockets, end)
  claim every from: Panel {
    tangle.count_from(from, cables_at(cables, sockets)) <= tangle.count_from(from, cables[..end])
  }

  if end > 0 {
    prove cables[..end] == cables[..end - 1] + [cables[end - 1]]
    if sockets.last()?.place == end - 1 {
      part_of_patch(tangle, cables, sockets[..sockets.size - 1], end - 1)

      // The last cable is added to both sides, so the count on the left still can't overtake.
      prove cables_at(cables, sockets)
        == cables_at(cables, sockets[..sockets.size - 1]) + [cables[end - 1]]
    } else {
      part_of_patch(tangle, cables, sockets, end - 1)
    }
  }
}

proof fn right_word_is_held(game: Game, pencil: Pencil, answer: Wiring) {
  require game.allows(answer) and is_pencilled_from(game, pencil, answer[pencil.panel].word)
  claim could_hold(game, pencil, answer[pencil.panel])

  counted_by_panel(game.tangle, answer[pencil.panel].cables)
}
