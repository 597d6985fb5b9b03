// README.md shows this example from its import on, and a test fails if the two differ. Edit both.
import deepthreads { Steps }

data Comment { id: Int, answers: Int?, min_width: Size, text: Text }

fn main() {
  comments = [
    Comment { id: 10, answers: none, min_width: 220, text: "Which route?" },
    Comment { id: 11, answers: 10, min_width: 220, text: "The coast." },
    Comment { id: 12, answers: 11, min_width: 220, text: "Why?" },
    Comment { id: 13, answers: 10, min_width: 360, text: "A wide map" },
  ]

  items = deepthreads.items_of(comments, c => c.id, c => c.answers, c => c.min_width)
  layout = deepthreads.lay_out(items, 360, Steps { wide: 20, narrow: 8 })
  for index, view in layout.views {
    for row in view.rows {
      label = match row.content {
        :item(at) => comments[at].text
        :continuation(link) => "{link.items} more, see view {link.view}"
        :fold(folded) => "{folded.items} hidden"
      }

      Console.print("view {index}, inset {row.inset}, width {row.width}: {label}")
    }
  }
}
