// The form in which pencilled letters are saved. There's a character for each socket, panel by
// panel, which is a capital, or a dot for a blank.

pub fn encode(letters: [u8?]) -> Text { letters.map(letter => letter else '.').utf8_lossy() }

// Anything but a capital is a blank, and so is a socket that the text doesn't reach.
pub fn decode(text: Str, socket_count: Int) -> List<u8?> {
  List.filled_by(socket_count, at => {
    char = try text.bytes.get(at)
    if char is 'A'..='Z' { some(char) } else { none }
  })
}

expect encode(['S', none, 'M']) == "S.M"
expect decode("S.M", 3) == ['S', none, 'M'] and decode("SUM", 2) == ['S', 'U']
expect decode("Su", 3) == ['S', none, none]
