// Fits the names of readers and streams into the room that the screen has for them.
import unicode
import extra/tui
import ./report { StreamId }

// A name that's wider than `room` columns loses its middle, since names often differ at the end.
pub fn fit(name: Str, room: Int) -> Text { fit_with_suffix(name, "", room) }

// The stream's number stays whole if there's room for it and the ellipsis.
pub fn fit_stream(id: StreamId, room: Int) -> Text {
  if room < room_for_number(id) { return fit(id.queue + suffix_of(id), room) }
  fit_with_suffix(id.queue, suffix_of(id), room)
}

pub fn room_for_number(id: StreamId) -> Int { suffix_of(id).size + 1 }

fn suffix_of(id: StreamId) -> Text { "/{id.number}" }

// Widths are tui's and not unicode's, which leaves out the "?" that's drawn for a control
// character.
fn fit_with_suffix(name: Str, suffix: Str, room: Int) -> Text {
  if tui.display_width(name) + suffix.size <= room { return name + suffix }
  if room <= 0 { return "" }

  end = last_columns(name, room / 2 - suffix.size) + suffix
  tui.truncate(name, room - tui.display_width(end)) + end
}

// As much of the end of `text` as fits, without splitting a letter from its accents.
fn last_columns(text: Str, room: Int) -> Str {
  var start = text.size, used = 0
  while start > 0 {
    previous = unicode.grapheme_start(text, start - 1)
    used += tui.display_width(text[previous..start])
    if used > room { break }
    start = previous
  }

  text[start..]
}
