// What the worked examples share. Comments are named by letters, in the order that they're listed.
import deepthreads { Cleared, Fold, Item, Layout, Origin, Place, Row, View }

pub const a = 0
pub const b = 1
pub const c = 2
pub const d = 3
pub const e = 4
pub const f = 5
pub const g = 6

// B, C and D answer A. E answers B, and F and G answer C.
const usual_parents: List<Size?> = [none, a, a, a, b, c, c]

// Each item needs 10, apart from the wide ones, which need 30.
pub fn discussion(parents: [Size?] = usual_parents, wide: [Size] = []) -> List<Item> {
  List.filled_by(parents.size, at => Item {
    parent: parents[at],
    min_width: if wide.has(at) { 30 } else { 10 },
  })
}

pub fn keeps(item: Size, keep: Size) -> Fold { Fold { item, keep } }

// A line for each view, which gives each row and its inset. "[link 1: 2/4]" is a link to view 1,
// and "[fold C: 2/4]" is C's fold row. Either stands for 2 replies, which come to 4 items.
pub fn views(layout: Layout) -> List<Text> {
  lines(layout, List.filled_by(layout.places.size, at => letter(:comment(at))))
}

// The same for a cleared thread on a screen of 30, by the letters that it had before.
pub fn cleared_views(cleared: Cleared, folds: [Fold] = []) -> List<Text> {
  lines(deepthreads.lay_out_folded(cleared.items, folds, 30), cleared.origins.map(letter))
}

pub fn back_links(view: View) -> List<Place?> { view.rows.map(row => row.back_link) }

pub fn listed(cleared: Cleared) -> Text { cleared.origins.map(letter).join(", ") }

// A comment's letter, in parentheses if it's a placeholder.
fn letter(origin: Origin) -> Text {
  match origin {
    :comment(at) => "ABCDEFG"[at..at + 1]
    :placeholder(at) => "({"ABCDEFG"[at..at + 1]})"
  }
}

fn lines(layout: Layout, letters: [Text]) -> List<Text> {
  layout.views.map(view => view.rows.map(row => "{label(row, letters)} {row.inset}").join(", "))
}

fn label(row: Row, letters: [Text]) -> Text {
  match row.content {
    :item(at) => letters[at]
    :continuation(link) => "[link {link.view}: {link.replies}/{link.items}]"
    :fold(folded) => "[fold {letters[folded.item]}: {folded.replies}/{folded.items}]"
  }
}
