// Checks `items_of` against a plain search, on comments that are records and ids that are text.
import deepthreads { Item, NotATree }

// With so few names, a short list often repeats one, or answers one that it doesn't have.
type Name = ann | bo | cy | dee
data Comment { id: Name, answers: Name?, min_width: Size }
type Comments = List<Comment> where it.size <= 5

type Outcome = made(List<Item>) | refused(NotATree)

fn by_search(comments: [Comment]) -> Outcome {
  for at, comment in comments {
    if comments[..at].any(earlier => earlier.id == comment.id) {
      return :refused(:duplicate_id(at))
    }
  }

  var items = List<Item>()
  for at, comment in comments {
    parent = comments.find_where(other => comment.answers == other.id)
    if comment.answers is not none and parent is none { return :refused(:missing_parent(at)) }
    items.push(Item { parent, min_width: comment.min_width })
  }

  :made(items)
}

fn by_items_of(comments: [Comment]) -> Outcome {
  items = deepthreads.items_of(
    comments,
    comment => "{comment.id}",
    comment => comment.answers.map(id => "{id}"),
    comment => comment.min_width,
  ) catch problem {
    return :refused(problem)
  }

  :made(items)
}

test "items_of agrees with a plain search" (comments: Comments) {
  expect by_items_of(comments) == by_search(comments)
}

test "a minimum width is kept, however small or large" {
  min_width = each(0, 1, 101, 1 << 56)
  expect by_items_of([Comment { id: :ann, answers: none, min_width }])
    == :made([Item { parent: none, min_width }])
}
