// README.md shows this example from its import on, and a test fails if the two differ. Edit both.
import deepthreads { Fold }

// The least room for an ordinary text comment. A picture may need more.
const text_width = 24

data Comment { id: Int, answers: Int?, is_deleted: Bool, text: Text, min_width: Size = text_width }

// Each fold names one of `comments`, so that it stays put when more of them are deleted.
fn show(comments: [Comment], folds: [Fold]) {
  // A deleted comment gets an ordinary one's width, whatever it was. With less, or with a
  // picture's, its replies can be sent to other views for no reason.
  items = deepthreads.items_of(
    comments,
    c => c.id,
    c => c.answers,
    c => if c.is_deleted { text_width } else { c.min_width },
  )
  deleted = List<Size>.filled_by(comments.size, at => at).filter(at => comments[at].is_deleted)
  cleared = deepthreads.clear_deleted(items, deleted)

  // A fold on a comment that was cleared out is dropped.
  cleared_folds = folds.filter_map(fold => Fold { ..fold, item: try cleared.positions[fold.item] })
  for view in deepthreads.lay_out_folded(cleared.items, cleared_folds, 30).views {
    labels = view.rows.map(row => match row.content {
      :item(item) => match cleared.origins[item] {
        :comment(at) => comments[at].text
        :placeholder(_) => "[deleted]"
      }
      :continuation(link) => "see view {link.view}"
      :fold(folded) => "{folded.items} hidden"
    })

    Console.print(labels.join(" / "))
  }
}

fn main() {
  comments = [
    Comment { id: 10, answers: none, is_deleted: false, text: "Which route?" },
    Comment { id: 11, answers: 10, is_deleted: true, text: "Buy my pills." },
    Comment { id: 12, answers: 10, is_deleted: true, text: "The coast, you fool." },
    Comment { id: 13, answers: 12, is_deleted: false, text: "Why?" },
  ]

  show(comments, [])
  show(comments, [Fold { item: 2, keep: 0 }])
}
