import random
import system { FakeEnv, FakeLog }
import unicode

test "at 28 columns, the deepest fork moves to a view of its own" {
  expect draw(discussion, 28).join("\n") == """
    ● ada: My sourdough comes
    │ out flat. What am I doing
    │ wrong?
    ├● bo: How old is the
    ││ starter?
    ││
    │● ada: Nine days.
    ││
    │● bo: Give it another week.
    ├● cy: It's overproofed.
    │├● dee: Underproofed,
    │││ surely.
    ││├● cy: Look at the crumb.
    │││├● dee: I did. It has
    │││││ tunnels.
    ││││└ » 4 more, see view 1
    │││└● gus: What crumb? It's
    │││   a brick.
    ││└● eli: Could it be both?
    │└● ada: It had six hours.
    └● hal (to ada): Try a
     │ stronger flour.
     ├──● ada: Which?
     └──● ivy: Rye.

    View 1, from view 0
    ● cy (to dee): Those come
    │ from the shaping.
    ├──● dee: Not with a crust
    │    as pale as that.
    └──● eli: Cy is right about
         this one.
    ● fay (to dee): Tunnels mean
      it needed longer.
    """
}

test "a folded thread has a row for each fold, in the view of its comment" {
  expect draw(discussion, 28, reader_folds).join("\n") == """
    ● ada: My sourdough comes
    │ out flat. What am I doing
    │ wrong?
    ├● bo: How old is the
    ││ starter?
    │└ + 2 hidden
    ├● cy: It's overproofed.
    │├● dee: Underproofed,
    │││ surely.
    ││├● cy: Look at the crumb.
    │││├● dee: I did. It has
    │││││ tunnels.
    ││││└ » 4 more, see view 1
    │││└● gus: What crumb? It's
    │││   a brick.
    ││└● eli: Could it be both?
    │└ + 1 hidden
    └● hal (to ada): Try a
     │ stronger flour.
     ├──● ada: Which?
     └──● ivy: Rye.

    View 1, from view 0
    ● cy (to dee): Those come
    │ from the shaping.
    └ + 2 hidden
    ● fay (to dee): Tunnels mean
      it needed longer.
    """
}

test "a deleted comment goes, or is a placeholder that not even a back link names" {
  expect draw(discussion, 28, deleted: deletions).join("\n") == """
    ● ada: My sourdough comes
    │ out flat. What am I doing
    │ wrong?
    ├● bo: How old is the
    │  starter?
    ├● cy: It's overproofed.
    │├● dee: Underproofed,
    │││ surely.
    ││├● cy: Look at the crumb.
    │││├● [deleted]
    ││││└ » 4 more, see view 1
    │││└● gus: What crumb? It's
    │││   a brick.
    ││└● eli: Could it be both?
    │└● ada: It had six hours.
    └● hal (to ada): Try a
     │ stronger flour.
     │
     ● ada: Which?

    View 1, from view 0
    ● cy (to [deleted]): Those
    │ come from the shaping.
    ├──● dee: Not with a crust
    │    as pale as that.
    └──● eli: Cy is right about
         this one.
    ● fay (to [deleted]):
      Tunnels mean it needed
      longer.
    """
}

test "a reader's fold stays on its comment when others are cleared out, and goes with it" {
  folds = [Fold { item: 2, keep: 0 }, Fold { item: 4, keep: 0 }]
  expect draw(discussion, 60, folds, deletions).join("\n") == """
    ● ada: My sourdough comes out flat. What am I doing wrong?
    ├──● bo: How old is the starter?
    ├──● cy: It's overproofed.
    │  └ + 10 hidden
    └──● hal: Try a stronger flour.
       │
       ● ada: Which?
    """
}

test "nothing that's drawn depends on who wrote a deleted comment, or what it said" (seed: Int) {
  var rng = random.new(seed)
  deleted = List<Size>.filled_by(rng.below(30), _ => rng.below(discussion.size))
  var rewritten = copy discussion
  for at in deleted {
    rewritten[at] = Comment { ..rewritten[at], author: "x", text: "secret" }
  }

  width = 3 + rng.below(58)
  folds = if each(false, true) { reader_folds } else { List<Fold>() }
  expect draw(rewritten, width, folds, deleted) == draw(discussion, width, folds, deleted)
}

test "no line is wider than the screen" {
  width = each(3..60)
  expect draw(discussion, width).all(line => unicode.display_width(line) <= width)
  expect draw(discussion, width, reader_folds).all(line => unicode.display_width(line) <= width)
  expect draw(discussion, width, deleted: deletions)
    .all(line => unicode.display_width(line) <= width)
}

// The exit code and the lines that are printed, for arguments with spaces between them.
fn run_with(arguments: Str) -> (u8, List<Text>) {
  before = Console.print.calls.size
  with Env = FakeEnv { arguments: arguments.words().map(word => copy word) } {
    exit_code = main()
    (exit_code, Console.print.calls[before..].map(call => call.args.t))
  }
}

test "with no argument, the width is 40" {
  (exit_code, printed) = run_with("")
  expect exit_code == 0 and printed[0] == "● ada: My sourdough comes out flat. What"
  expect run_with("40") == (0, printed)
}

test "anything but one width of at least 3 is refused" with Log = FakeLog.new() {
  expect run_with(each("2", "wide", "30 30")) == (2, [])
  expect Log.lines == ["give one argument: the screen's width, which is at least 3 columns"]
}
