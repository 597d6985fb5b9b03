// Checks `lay_out_folded` against a slow model, which edits the layout that has no folds.
import deepthreads { Continuation, Fold, Folded, Layout, Place, Rails, Row, View }
import ./threads { Case }

// A folded layout as it's being made from the `whole` one.
type Model { case: Case, folds: List<Fold>, whole: Layout, layout: Layout }

fn Model.replies_to(self, parent: Size?) -> List<Size> {
  List<Size>
    .filled_by(@case.items.size, item => item)
    .filter(item => @case.items[item].parent == parent)
}

// The items, with all that's below them.
fn Model.branches(self, tops: [Size]) -> List<Size> {
  tops.flat_map(top => [top] + @branches(@replies_to(top)))
}

fn Model.has_moved(self, reply: Size, parent: Size) -> Bool {
  @whole.places[reply].view != @whole.places[parent].view
}

fn Model.add_row(edit self, view: Size, take row: Row) -> Place {
  @layout.views[view].rows.push(row)
  Place { view, row: @layout.views[view].rows.size - 1 }
}

// An item's row is the one that it has without folds, apart from the back link.
fn Model.add_item(edit self, view: Size, item: Size) {
  unfolded = @whole.places[item]
  var row = Row { ..@whole.views[unfolded.view].rows[unfolded.row], back_link: none }
  if @case.items[item].parent is some(parent) {
    above = @layout.places[parent]
    if above.view != view or @layout.views[view].rows.size - above.row > @case.near_rows {
      row.back_link = above
    }
  }

  @layout.places[item] = @add_row(view, row)
  rails = Rails { passing: row.rails.passing, incoming: row.inset, has_outgoing: false }
  @add_replies(view, item, Row { ..row, rails, back_link: none })
}

// A link or a fold row is a copy of `junction`, with its own content.
fn Model.add_replies(edit self, view: Size, item: Size, junction: Row) {
  replies = @replies_to(item)
  keep = @folds.filter(fold => fold.item == item).map(fold => fold.keep).min() else replies.size
  kept = replies.first_items(keep)
  for run in kept.chunks_by(reply => @has_moved(reply, item)).map(run => copy run) {
    var target = view
    if @has_moved(run[0], item) {
      target = @layout.views.size
      link = Continuation { view: target, replies: run.size, items: @branches(run).size }
      rails = Rails { ..junction.rails, has_outgoing: run.last() != replies.last() }
      opened_from = @add_row(view, Row { ..junction, content: :continuation(link), rails })
      @layout.views.push(View { rows: [], opened_from })
    }

    for reply in run { @add_item(target, reply) }
  }

  if kept.size < replies.size {
    hidden = @branches(replies[kept.size..])
    folded = Folded { item, replies: replies.size - kept.size, items: hidden.size }
    place = @add_row(view, Row { ..junction, content: :fold(folded) })
    for each in hidden { @layout.places[each] = place }
  }
}

fn check_folding(case: Case, folds: [Fold]) {
  places = case.items.map(_ => Place { view: 0, row: 0 })
  layout = Layout { views: [View { rows: [], opened_from: none }], places }
  var model = Model { case, folds, whole: case.lay_out(), layout }
  for item in model.replies_to(none) { model.add_item(0, item) }
  expect case.lay_out_folded(folds) == model.layout
}

test "every folding of a small tree matches the model" { threads.each_small_folding(check_folding) }

test "a random folding of a random tree matches the model" (seed: Int) {
  case = threads.random_case(seed)
  check_folding(case, threads.random_folds(case, seed))
}

test "a deep tree that's folded anywhere matches the model in pixels" {
  check_folding(threads.deep_case(), [
    Fold { item: each(0, 1, 99, 185, 187, 197), keep: each(0, 1) },
  ])
}
