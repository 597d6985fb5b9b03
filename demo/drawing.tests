import deepthreads { Item }

test "the rail carries on through a link, to the reply that follows it" {
  items = [
    Item { parent: none, min_width: 5 },
    Item { parent: 0, min_width: 12 },
    Item { parent: 0, min_width: 5 },
  ]

  rows = deepthreads.lay_out(items, 12).views[0].rows
  expect draw_row(rows[1], "a link that wraps") == ["├ a link", "│ that wraps"]
  expect draw_row(rows[2], "a reply") == ["└──● a reply"]
}
