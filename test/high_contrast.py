#!/usr/bin/env -S python3 -B
"""The board in light and dark high-contrast themes, judged by pictures of it."""
from support.chromium import open_tab

THEMES = ("light", "dark")

# The rings and glows lie just outside an element's box.
MARGIN = 3


def pixels(picture, box):
    left, top = round(box["x"]) - MARGIN, round(box["y"]) - MARGIN
    return [picture[y][3 * x:3 * x + 3]
            for y in range(top, top + round(box["height"]) + 2 * MARGIN)
            for x in range(left, left + round(box["width"]) + 2 * MARGIN)]


def changed_share(first, second, box):
    """The share of the box's pixels that are plainly different in the two pictures."""
    pairs = list(zip(pixels(first, box), pixels(second, box)))
    changes = [max(abs(a - b) for a, b in zip(one, other)) for one, other in pairs if one != other]
    return sum(change > 80 for change in changes) / len(pairs)


def states_are_visible(tab, theme):
    tab.start("office-1", theme)
    tab.click("#socket-3-1")
    tab.type("f")
    before = tab.picture(f"contrast-{theme}-before")

    tab.start("office-1", theme)
    tab.type("chew/")
    tab.click("#socket-3-1")
    tab.click("#socket-2-1")
    tab.type("de")
    after = tab.picture(f"contrast-{theme}")
    for state, selector, least in [
        ("a lit panel", "#panel-1", 0.3),
        ("the chosen panel", "#panel-2 header", 0.03),
        ("the cursor", "#socket-2-3", 0.08),
        ("a traced letter", "#socket-3-1", 0.3),
        ("a letter that's wired in", "#letter-4", 0.3),
    ]:
        share = changed_share(before, after, tab.box(selector))
        if share < least:
            yield f"{theme}: {state} changes only {share:.0%} of {selector}"


def whole_board_is_kept(tab):
    """Whatever the ordinary board shows, and however it's drawn, each theme shows too."""
    scenes = {"typing": "chewde", "fault": "chewpeed", "probe": "ch/", "won": "chewdeepfernwild"}
    unpowered_scenes = {"marks": "chew↓dede", "clash": "phew↓deep"}
    for scene, keys in (scenes | unpowered_scenes).items():
        pictures = {}
        for theme in (None, *THEMES):
            tab.start("office-1", theme)
            tab.type("/")
            tab.click("#letter-7")
            if scene in unpowered_scenes:
                tab.click(".power")
                tab.wait_for("document.querySelector('.unpowered') !== null")
            tab.type("ArrowDown" if key == "↓" else key for key in keys)
            pictures[theme] = tab.picture(f"contrast-{theme or 'off'}-{scene}")
        for theme in THEMES:
            if share := changed_share(pictures[None], pictures[theme], tab.box(".board")):
                yield f"{theme}, {scene}: {share:.2%} of the board isn't as it ordinarily looks"


with open_tab() as tab:
    faults = [fault for theme in THEMES for fault in states_are_visible(tab, theme)]
    faults += whole_board_is_kept(tab)
if faults:
    raise SystemExit("\n".join(faults))
