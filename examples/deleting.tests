import /tests/threads
import ./readme

const source: [u8] = embed "deleting.stet"

test "README.md shows this example, and what it prints" {
  expect main() == 0
  expect readme.shows(source, Console.print.calls.map(call => call.args.t))
}

// What `show` prints, which is a line for each view.
fn views(comments: [Comment]) -> List<Text> {
  before = Console.print.calls.size
  show(comments, [])
  Console.print.calls[before..].map(call => call.args.t)
}

// Each level has a reply that's kept, and then one that may be deleted, which the next answers.
fn twenty_levels(is_deleted: Bool) -> List<Comment> {
  var comments: List<Comment> = [Comment { id: 0, answers: none, is_deleted: false, text: "top" }]
  for level in 0..20 {
    above = 2 * level
    comments.push(Comment { id: above + 1, answers: above, is_deleted: false, text: "kept" })
    comments.push(Comment { id: above + 2, answers: above, is_deleted, text: "next" })
  }

  comments
}

test "deleting the comment that each level answers doesn't scatter the replies" {
  expect views(twenty_levels(false)).size == 3

  cleared = views(twenty_levels(true))
  expect cleared.size == 3
  expect cleared.sum(view => view.count("top") + view.count("kept") + view.count("[deleted]")) == 40
}

test "a placeholder is laid out just as an ordinary comment in its place would be" (seed: Int) {
  case = threads.random_case(seed)
  deleted = threads.random_deletions(case, seed)
  comments = List.filled_by(case.items.size, at => Comment {
    id: at,
    answers: case.items[at].parent.map(parent => Int(parent)),
    is_deleted: deleted.has(at),
    text: "{at}",
    // A few are pictures, which need the whole screen.
    min_width: if case.items[at].min_width > case.screen / 2 { 30 } else { text_width },
  })

  ordinary = deepthreads.clear_deleted(case.items, deleted).origins.map(origin => match origin {
    :comment(at) => comments[at]
    :placeholder(at) => Comment {
      id: at,
      answers: comments[at].answers,
      is_deleted: false,
      text: "[deleted]",
    }
  })

  expect views(comments) == views(ordinary)
}
