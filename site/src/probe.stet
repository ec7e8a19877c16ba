// Tracing costs money, so it takes two steps: pick up the probe, and then touch a cable's end.
import ./game { End, Link }

pub type Probe =
  | down
  | in_hand
  // It's down, and the page is still describing the cable that it traced. That lasts until the
  // player edits, chooses a socket or a panel, or uses a tool. Left and Right don't end it.
  | just_traced(link: Link)

pub fn Probe.has_just_traced(self, end: End) -> Bool {
  self is :just_traced(link) and link.has_end(end)
}
