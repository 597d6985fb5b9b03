// Checks `reveal_item` by what's shown before and after.
import deepthreads { Fold }
import ./threads { Case }

fn shown_with(case: Case, folds: [Fold]) -> List<Bool> {
  layout = case.lay_out_folded(folds)
  layout.places.map(place => layout.views[place.view].rows[place.row].content is :item(_))
}

fn check_revealing(case: Case, folds: [Fold], item: Size) {
  raised = deepthreads.reveal_item(case.items, folds, item) catch e { panic("{e}") }
  shown = shown_with(case, raised)
  expect shown[item]
  for other, was_shown in shown_with(case, folds) { expect shown[other] or not was_shown }

  // A fold only changes if the item would be hidden were it to keep one reply fewer.
  expect raised.map(fold => fold.item) == folds.map(fold => fold.item)
  for at, fold in raised {
    if fold != folds[at] {
      expect fold.keep > folds[at].keep
      expect not shown_with(case, [Fold { ..fold, keep: fold.keep - 1 }])[item]
    }
  }
}

test "any item of a small tree is revealed, by the least change to the folds" {
  threads.each_small_folding((case, folds) => {
    for item in 0..case.items.size { check_revealing(case, folds, item) }
  })
}

test "any item of a random tree is revealed, by the least change to the folds" (seed: Int) {
  case = threads.random_case(seed)
  folds = threads.random_folds(case, seed)
  for item in 0..case.items.size { check_revealing(case, folds, item) }
}
