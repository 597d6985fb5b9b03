import unicode

test "at 28 columns, the deepest fork moves to a view of its own" {
  expect draw(discussion, 28).join("\n") == """
    ● ada: My sourdough comes
    │ out flat. What am I doing
    │ wrong?
    ├● bo: How old is the
    ││ starter?
    ││
    │● ada: Nine days.
    ││
    │● bo: Give it another week.
    ├● cy: It's overproofed.
    │├● dee: Underproofed,
    │││ surely.
    ││├● cy: Look at the crumb.
    │││├● dee: I did. It has
    │││││ tunnels.
    ││││└ » 4 more, see view 1
    │││└● gus: What crumb? It's
    │││   a brick.
    ││└● eli: Could it be both?
    │└● ada: It had six hours.
    └● hal (to ada): Try a
     │ stronger flour.
     ├──● ada: Which?
     └──● ivy: Rye.

    View 1, from view 0
    ● cy (to dee): Those come
    │ from the shaping.
    ├──● dee: Not with a crust
    │    as pale as that.
    └──● eli: Cy is right about
         this one.
    ● fay (to dee): Tunnels mean
      it needed longer.
    """
}

test "a folded thread has a row for each fold, in the view of its comment" {
  expect draw(discussion, 28, reader_folds).join("\n") == """
    ● ada: My sourdough comes
    │ out flat. What am I doing
    │ wrong?
    ├● bo: How old is the
    ││ starter?
    │└ + 2 hidden
    ├● cy: It's overproofed.
    │├● dee: Underproofed,
    │││ surely.
    ││├● cy: Look at the crumb.
    │││├● dee: I did. It has
    │││││ tunnels.
    ││││└ » 4 more, see view 1
    │││└● gus: What crumb? It's
    │││   a brick.
    ││└● eli: Could it be both?
    │└ + 1 hidden
    └● hal (to ada): Try a
     │ stronger flour.
     ├──● ada: Which?
     └──● ivy: Rye.

    View 1, from view 0
    ● cy (to dee): Those come
    │ from the shaping.
    └ + 2 hidden
    ● fay (to dee): Tunnels mean
      it needed longer.
    """
}

test "no line is wider than the screen" {
  width = each(3..60)
  expect draw(discussion, width).all(line => unicode.display_width(line) <= width)
  expect draw(discussion, width, reader_folds).all(line => unicode.display_width(line) <= width)
}
