// Draws a view as text, with a column for each unit of width.
import deepthreads { Row }
import unicode
import unicode/wrapping

// A marker and the space after it. They're part of a row's width.
pub const marker_width = 2

// A terminal would obey a control character, so each becomes U+FFFD, apart from the white space
// that wrapping takes out. `printf.replace_control_chars` would also replace that, and the
// direction marks that right-to-left text needs.
fn printable(text: Str) -> Text {
  var shown = ""
  for character in text.chars {
    shown.push_char(match character {
      '\t' | '\n' | '\u{c}' | '\r' => character
      '\u{0}'..='\u{1f}' | '\u{7f}'..='\u{9f}' => '\u{fffd}'
      else => character
    })
  }

  shown
}

// Breaks text at spaces, and inside any word that's too long. A blank text is still one line, for
// its row's marker. A line is only too wide if a single character is, and it never holds a
// control character.
pub fn wrap(text: Str, columns: Int) -> List<Text> {
  require columns > 0

  words = printable(text)
  var lines = List<Text>()
  for line in wrapping.at_spaces(words, F64(columns), word => F64(unicode.display_width(word))) {
    var piece = "", used = 0
    for character in unicode.graphemes(line) {
      width = unicode.display_width(character)
      if used > 0 and used + width > columns {
        lines.push(replace(edit piece, ""))
        used = 0
      }

      piece.add(character)
      used += width
    }

    lines.push(piece)
  }

  lines
}

// The lines of one row. Its text is wrapped beside the rails, so the row has to be wider than its
// marker.
pub fn draw_row(row: Row, text: Str) -> List<Text> {
  var lines = List<Text>()

  // An only reply has no elbow, so it gets a line on which to show the rail from its parent.
  if row.content is :item(_) and row.rails.incoming == row.inset {
    lines.push(passing_rails(row) + "│")
  }

  for at, words in wrap(text, row.width - marker_width) {
    gutter = if at == 0 { first_gutter(row) } else { later_gutter(row) }
    lines.push("{gutter} {words}")
  }

  lines
}

// The rails beside a row's first line, where the incoming one meets the marker.
fn first_gutter(row: Row) -> Text {
  var gutter = ""
  for column in 0..row.inset {
    is_passing = row.rails.passing.has(column)
    gutter.add(match row.rails.incoming {
      some(rail) if column == rail => if is_passing { "├" } else { "└" }
      some(rail) if column > rail => "─"
      else => if is_passing { "│" } else { " " }
    })
  }

  gutter + marker(row)
}

fn marker(row: Row) -> Str {
  match row.content {
    :item(_) => "●"
    :continuation(_) | :fold(_) => if row.rails.has_outgoing { "├" } else { "└" }
  }
}

fn later_gutter(row: Row) -> Text {
  passing_rails(row) + if row.rails.has_outgoing { "│" } else { " " }
}

fn passing_rails(row: Row) -> Text {
  var gutter = ""
  for column in 0..row.inset {
    gutter.add(if row.rails.passing.has(column) { "│" } else { " " })
  }

  gutter
}
