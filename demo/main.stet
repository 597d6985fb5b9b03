// Prints a discussion at the width that's given as an argument, or else at 40 columns: first
// whole, then with some replies folded away, and last with some comments deleted.
import deepthreads { Cleared, Fold, Origin, Row }
import ./drawing

data Comment { id: Int, answers: Int?, author: Text, text: Text }

const min_width = 24

fn comment(id: Int, answers: Int?, author: Str, text: Str) -> Comment {
  Comment { id, answers, author, text }
}

const discussion: List<Comment> = [
  comment(1, none, "ada", "My sourdough comes out flat. What am I doing wrong?"),
  comment(2, 1, "bo", "How old is the starter?"),
  comment(3, 2, "ada", "Nine days."),
  comment(4, 3, "bo", "Give it another week."),
  comment(5, 1, "cy", "It's overproofed."),
  comment(6, 5, "dee", "Underproofed, surely."),
  comment(7, 6, "cy", "Look at the crumb."),
  comment(8, 7, "dee", "I did. It has tunnels."),
  comment(9, 8, "cy", "Those come from the shaping."),
  comment(10, 9, "dee", "Not with a crust as pale as that."),
  comment(11, 9, "eli", "Cy is right about this one."),
  comment(12, 8, "fay", "Tunnels mean it needed longer."),
  comment(13, 7, "gus", "What crumb? It's a brick."),
  comment(14, 6, "eli", "Could it be both?"),
  comment(15, 5, "ada", "It had six hours."),
  comment(16, 1, "hal", "Try a stronger flour."),
  comment(17, 16, "ada", "Which?"),
  comment(18, 16, "ivy", "Rye."),
]

// A fold names a comment by its position. These hide all the replies to "How old is the starter?",
// all but the first to "It's overproofed.", and all to "Those come from the shaping."
const reader_folds: List<Fold> = [
  Fold { item: 1, keep: 0 },
  Fold { item: 4, keep: 1 },
  Fold { item: 8, keep: 0 },
]

// Deletions are by position too. The first two take "Nine days." and its reply. "I did. It has
// tunnels." still has replies, so it stays as a placeholder. The last is "Rye."
const deletions: List<Size> = [2, 3, 7, 17]

const deleted_label = "[deleted]"

fn author_of(comments: [Comment], origin: Origin) -> Text {
  match origin {
    :comment(at) => comments[at].author
    :placeholder(_) => deleted_label
  }
}

fn label(comments: [Comment], cleared: Cleared, row: Row) -> Text {
  match row.content {
    :item(item) => {
      :comment(at) = cleared.origins[item] else return deleted_label
      Comment { author, text, .. } = comments[at]
      if row.back_link is not none and cleared.items[item].parent is some(parent) {
        "{author} (to {author_of(comments, cleared.origins[parent])}): {text}"
      } else {
        "{author}: {text}"
      }
    }
    :continuation(link) => "» {link.items} more, see view {link.view}"
    :fold(folded) => "+ {folded.items} hidden"
  }
}

fn draw(comments: [Comment], width: Size, folds: [Fold] = [], deleted: [Size] = []) -> List<Text> {
  items = deepthreads.items_of(comments, each => each.id, each => each.answers, _ => min_width)
  cleared = deepthreads.clear_deleted(items, deleted)
  cleared_folds = folds.filter_map(fold => Fold { ..fold, item: try cleared.positions[fold.item] })
  var lines = List<Text>()
  for index, view in deepthreads.lay_out_folded(cleared.items, cleared_folds, width).views {
    if view.opened_from is some(link) {
      lines.push("")
      lines.append(drawing.wrap("View {index}, from view {link.view}", width))
    }

    for row in view.rows {
      lines.append(drawing.draw_row(row, label(comments, cleared, row)))
    }
  }

  lines
}

fn chosen_width() -> Size? {
  match Env.args() {
    [] => 40
    [argument] => if argument.to_int() is some(width) and width > drawing.marker_width {
      Size.of(width)
    } else {
      none
    }
    else => none
  }
}

fn main() -> u8 {
  width = chosen_width() else {
    Log.line("give one argument: the screen's width, which is at least 3 columns")
    return 2
  }

  for line in draw(discussion, width) { Console.print(line) }
  Console.print("")
  for line in drawing.wrap("The same thread, folded", width) { Console.print(line) }
  for line in draw(discussion, width, reader_folds) { Console.print(line) }
  Console.print("")
  for line in drawing.wrap("With four comments deleted", width) { Console.print(line) }
  for line in draw(discussion, width, deleted: deletions) { Console.print(line) }
  0
}
