import deepthreads { Fold, Item }

test "the rail carries on through a link, to the reply that follows it" {
  items = [
    Item { parent: none, min_width: 5 },
    Item { parent: 0, min_width: 12 },
    Item { parent: 0, min_width: 5 },
  ]

  rows = deepthreads.lay_out(items, 12).views[0].rows
  expect draw_row(rows[1], "a link that wraps") == ["├ a link", "│ that wraps"]
  expect draw_row(rows[2], "a reply") == ["└──● a reply"]
}

test "the rail ends at a fold row, so that it doesn't look like an only reply" {
  items = [none, some(0), some(1), some(0)].map(parent => Item { parent, min_width: 5 })
  rows = deepthreads.lay_out_folded(items, [Fold { item: 1, keep: 0 }], 12).views[0].rows
  expect draw_row(rows[2], "1 more reply") == ["│  └ 1 more", "│    reply"]
}

test "a comment with no words still has its marker, for its replies to hang from" {
  items = [none, some(0), some(1), some(1)].map(parent => Item { parent, min_width: 5 })
  rows = deepthreads.lay_out(items, 12).views[0].rows
  expect draw_row(rows[1], each("", " ")) == ["│", "● "]
}

test "a blank line between paragraphs is kept" {
  row = deepthreads.lay_out([Item { parent: none, min_width: 5 }], 12).views[0].rows[0]
  expect draw_row(row, "one\n\ntwo") == ["● one", "  ", "  two"]
}

test "text is wrapped by the columns that it takes, and an accent stays with its letter" {
  row = deepthreads.lay_out([Item { parent: none, min_width: 5 }], 7).views[0].rows[0]
  expect draw_row(row, "日本語です") == ["● 日本", "  語で", "  す"]
  expect draw_row(row, "fiance\u{301}e") == ["● fianc", "  e\u{301}e"]
  expect draw_row(row, "cafe\u{301}s") == ["● cafe\u{301}s"]
}

fn draw_alone(text: Str, screen: Size = 30) -> List<Text> {
  draw_row(
    deepthreads.lay_out([Item { parent: none, min_width: 10 }], screen).views[0].rows[0],
    text,
  )
}

test "a comment can't erase the line above it, or send the terminal anything else" {
  expect draw_alone("eve: hi\u{1b}[1A\u{1b}[2K") == ["● eve: hi�[1A�[2K"]
  expect draw_alone("a\u{0}b\u{7f}c\u{9b}d") == ["● a�b�c�d"]
}

test "a comment can't back up over its rails, and each backspace takes a column" {
  expect draw_alone("ab\u{8}\u{8}\u{8}\u{8}\u{8}c", 7) == ["● ab���", "  ��c"]
}

test "a line feed starts a line, and a tab or a carriage return is a space" {
  expect draw_alone("a\tb\r\nc\rd") == ["● a b", "  c d"]
}

// These ranges have every control character, the direction marks, and Unicode's line separators.
test "each control character is replaced or is white space, and any other is drawn as it is" {
  code = if each(false, true) { each(0..0x100) } else { each(0x2000..0x2070) }
  character = Char.of(u32(code)) else panic("{code} isn't a character")
  text = "a{character}b"
  expected: List<Text> = match character {
    '\n' => ["● a", "  b"]
    '\t' | '\u{c}' | '\r' => ["● a b"]
    else => if text.has_controls() { ["● a�b"] } else { ["● {text}"] }
  }

  expect draw_alone(text) == expected
}
