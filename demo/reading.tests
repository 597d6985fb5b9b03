// Checks the characters that are drawn, whatever the comments say.
import deepthreads { Item, Layout, Row }
import random
import unicode
import ./drawing
import /tests/threads { Case }

const texts: List<Text> = [
  "",
  " ",
  "\n",
  "yes",
  "two\n\nparagraphs",
  "enough short words to fill more than one line of any row",
  "one_word_that_is_longer_than_the_widest_of_the_screens_here",
  "空白のない長い文章は、どの画面でも一行には収まりません。",
  "de\u{301}ja\u{300} vu 👍🏽👍🏽👍🏽 👩\u{200d}🍳 and ❤\u{fe0f}",
]

// The same discussion, with room in every row for the marker and some columns of text.
fn drawable(case: Case, columns: Size) -> Case {
  spare = drawing.marker_width + columns
  items = case.items.map(item => Item { ..item, min_width: item.min_width + spare })
  Case { ..case, items, screen: case.screen + spare }
}

fn draw(rows: [Row], edit rng: random.Rng) -> List<Text> {
  rows.flat_map(row => drawing.draw_row(row, match row.content {
    :item(_) => texts[rng.below(texts.size)]
    :continuation(_) | :fold(_) => "» more"
  }))
}

// Where a comment's bullet is on the screen, or the corner that a link or a fold row starts with.
data Marker { line: Size, column: Size }

fn find_markers(picture: [List<Char>]) -> List<Marker> {
  var markers = List<Marker>()
  for line, characters in picture {
    if characters.find('●') is some(column) { markers.push(Marker { line, column }) }
    if characters.find('»') is some(text) {
      markers.push(Marker { line, column: text - drawing.marker_width })
    }
  }

  markers
}

// Follows the rail from a marker, left to its elbow and then up, to the bullet where it starts.
fn top_of_rail(picture: [List<Char>], marker: Marker) -> Marker? {
  column = picture[marker.line].find_where(each => each is '├' | '└') else marker.column
  is_elbow = picture[marker.line][column] != '●'
  var line = marker.line
  while line > 0 and picture[line - 1].get(column) is some('│' | '├') { line -= 1 }
  if line == marker.line and not is_elbow { return none }

  expect line > 0 and picture[line - 1].get(column) == '●'
  Marker { line: line - 1, column }
}

// The row of the comment that a row's replies really answer, if that's in the same view.
fn parent_row(case: Case, layout: Layout, view: Size, row: Row) -> Size? {
  match row.content {
    :item(item) => {
      place = layout.places[try case.items[item].parent]
      if place.view == view { place.row } else { none }
    }
    :continuation(link) => parent_row(case, layout, view, layout.views[link.view].rows[0])
    :fold(folded) => layout.places[folded.item].row
  }
}

test "each row is drawn once, and its rail leads to its parent" (seed: Int) {
  var rng = random.new(seed)
  case = drawable(threads.random_case(seed), 1)
  layout = if each(false, true) {
    case.lay_out_folded(threads.random_folds(case, seed))
  } else {
    case.lay_out()
  }

  for index, view in layout.views {
    picture = draw(view.rows, edit rng).map(line => line.char_list())
    markers = find_markers(picture)
    expect markers.map(marker => marker.column) == view.rows.map(row => row.inset)
    expect markers.map(marker => top_of_rail(picture, marker))
      == view.rows.map(row => parent_row(case, layout, index, row).map(at => markers[at]))
  }
}

// The characters as a reader counts them, without the rails, the markers and the white space.
fn printed(text: Str) -> List<Text> {
  unicode.graphemes(text).map(each => "{each}").filter(each => not "●│├└─ \n".contains(each))
}

test "a row stays on the screen, and shows each character of its text whole" (seed: Int) {
  var rng = random.new(seed)
  case = drawable(threads.random_case(seed), 2)  // The widest character takes two columns.
  for row in case.lay_out().views.flat_map(view => view.rows) {
    text = texts[rng.below(texts.size)]
    lines = drawing.draw_row(row, text)
    expect lines.all(line => unicode.display_width(line) <= case.screen)
    expect lines.flat_map(line => printed(line)) == printed(text)
  }
}

// Pieces of any text, mixed with characters from the range that has all of the control characters.
fn hostile_text(edit rng: random.Rng) -> Text {
  var text = ""
  for _ in 0..rng.below(20) {
    text.add(
      if rng.chance(0.2) { texts[rng.below(texts.size)] } else { "{Char(u8(rng.below(256)))}" }
    )
  }

  text
}

test "whatever a row says, its lines stay on the screen and hold no control character" (
  seed: Int,
  extra: Text,
) {
  var rng = random.new(seed)
  case = drawable(threads.random_case(seed), 2)
  layout = case.lay_out_folded(threads.random_folds(case, seed))
  for row in layout.views.flat_map(view => view.rows) {
    for line in drawing.draw_row(row, hostile_text(edit rng) + extra) {
      expect not line.has_controls()
      expect unicode.display_width(line) <= case.screen
    }
  }
}
