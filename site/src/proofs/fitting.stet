// The steps by which fits and clashes are proved. Nothing here runs.
part of fitting

// Whether the first few panels are wired as `group_wirings` wires them.
spec fn is_begun(game: Game, draft: Draft, group: [Panel], wiring: [Patch]) -> Bool {
  wiring.size <= panel_count and every to in 0..wiring.size {
    (not group.has(to) or (draft[to] == wiring[to].word and suits(game, to, wiring[to])))
      and every above in 0..to { are_apart(wiring[above], wiring[to]) }
  }
}

spec fn only(wiring: [Patch], group: [Panel]) -> [Patch] {
  range_list(0, panel_count)
    .map(to => if group.has(to) { wiring.get(to) else unwired } else { unwired })
}

proof fn one_word_never_clashes(game: Game, draft: Draft, group: [Panel]) {
  require is_clash(game, draft, group)
  claim group.size >= 2

  prove every patch: Patch {
    not wires_group(game, draft, group, [patch, patch, patch, patch])
  }
}

proof fn is_among_groups(group: List<Panel>) {
  require is_ascending(group) and group.size >= 2
  claim groups.has(group)
}

proof fn whole_wiring_is_answer(game: Game, draft: Draft, wiring: Wiring) {
  require game.is_unpowered()
  claim wires_group(game, draft, all_panels, wiring)
    == (game.allows(wiring) and every to: Panel { draft[to] == wiring[to].word })

  if wires_group(game, draft, all_panels, wiring) {
    sockets_are_sound(game)
    prove every to: Panel { suits(game, to, wiring[to]) }
    prove every to: Panel { wiring[to].cables.size == game.tangle.socket_count(to) } by {
      counted_by_panel(game.tangle, wiring[to].cables)
    }
  }
}
