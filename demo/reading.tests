// Reads the tree back from the characters that are drawn, whatever the comments say.
import deepthreads { Item, Layout, Row }
import random
import ./drawing
import /tests/threads { Case }

const texts: List<Text> = [
  "",
  " ",
  "\n",
  "yes",
  "two\n\nparagraphs",
  "enough short words to fill more than one line of any row",
  "one_word_that_is_longer_than_the_widest_of_the_screens_here",
]

// The same discussion, with room in every row for the marker and some text.
fn drawable(case: Case) -> Case {
  spare = drawing.marker_width + 1
  items = case.items.map(item => Item { ..item, min_width: item.min_width + spare })
  Case { ..case, items, screen: case.screen + spare }
}

fn draw(rows: [Row], edit rng: random.Rng) -> List<Text> {
  rows.flat_map(row => drawing.draw_row(row, match row.content {
    :item(_) => texts[rng.below(texts.size)]
    :continuation(_) => "» more"
  }))
}

// Where a comment's bullet is on the screen, or the corner that a link starts with.
data Marker { line: Size, column: Size }

fn find_markers(picture: [List<Char>]) -> List<Marker> {
  var markers = List<Marker>()
  for line, characters in picture {
    if characters.find('●') is some(column) { markers.push(Marker { line, column }) }
    if characters.find('»') is some(text) {
      markers.push(Marker { line, column: text - drawing.marker_width })
    }
  }

  markers
}

// Follows the rail from a marker, left to its elbow and then up, to the bullet where it starts.
fn top_of_rail(picture: [List<Char>], marker: Marker) -> Marker? {
  column = picture[marker.line].find_where(each => each is '├' | '└') else marker.column
  is_elbow = picture[marker.line][column] != '●'
  var line = marker.line
  while line > 0 and picture[line - 1].get(column) is some('│' | '├') { line -= 1 }
  if line == marker.line and not is_elbow { return none }

  expect line > 0 and picture[line - 1].get(column) == '●'
  Marker { line: line - 1, column }
}

// The row of the comment that a row's replies really answer, if that's in the same view.
fn parent_row(case: Case, layout: Layout, view: Size, row: Row) -> Size? {
  match row.content {
    :item(item) => {
      place = layout.places[try case.items[item].parent]
      if place.view == view { place.row } else { none }
    }
    :continuation(link) => parent_row(case, layout, view, layout.views[link.view].rows[0])
  }
}

test "each row is drawn once, and its rail leads to its parent" (seed: Int) {
  var rng = random.new(seed)
  case = drawable(threads.random_case(seed))
  layout = case.lay_out()
  for index, view in layout.views {
    picture = draw(view.rows, edit rng).map(line => line.char_list())
    markers = find_markers(picture)
    expect markers.map(marker => marker.column) == view.rows.map(row => row.inset)
    expect markers.map(marker => top_of_rail(picture, marker))
      == view.rows.map(row => parent_row(case, layout, index, row).map(at => markers[at]))
  }
}
