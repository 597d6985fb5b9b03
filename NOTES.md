# Notes

## Open questions about the spec
None.

## Rules that must always hold
1. Folding loses nothing. Every comment is either shown exactly once or counted in exactly one fold row. With no folds, they're all shown.
2. A reply comes after the comment that it answers.
3. A comment is never squeezed below its minimum width, unless it has the whole screen. No comment, link or fold row runs off the screen.
4. I can always tell who answered whom among the comments that are shown: the insets, rails and continuation links give back exactly that part of the original tree, with siblings in their order. A rail is drawn all the way from a comment to each of its replies, or to their link or fold row.
5. A reply never looks like its parent's sibling.
6. Only a real fork costs indentation. An only reply runs straight down. A fork that's folded to one reply is still a fork, but a reply that's cleared out doesn't make one.
7. I'm only sent to another view for a reply that wouldn't fit here even with the narrowest steps.
8. Each continuation view has just one link, which says truly how much is behind it, even what folds in there hide.
9. Naming parents by id changes nothing: each comment keeps its parent and its minimum width.
10. Nothing jumps. A comment that's still shown has the same inset, width and rails as with no folds.
11. After revealing a comment, it's shown, and so is everything that was shown before.
12. After clearing, every comment that isn't deleted is still there exactly once, with its minimum width.
13. A host that follows the documentation never shows what a deleted comment said.
14. Clearing never changes who answered whom, or the order that what remains is listed in.
15. A deleted comment never comes back as a comment when its thread is cleared again, however often.
16. Clearing in two goes leaves the same comments and placeholders, in the same order and with the same parents and minimum widths, as clearing once with all of the deletions.
17. Whatever a comment says, the demo's lines for it hold no control character.

## Other rules that a user would notice
- An only reply keeps its parent's inset, which its parent's siblings have too, so it's the rails that tell them apart.
- Siblings that stay in a view share an inset, so one deep or wide branch narrows the step for its siblings too. Their own replies can still get wide steps.
- Only the replies that don't fit move. Consecutive ones share a continuation view, and their siblings stay where they were.
- A fork still indents a reply whose siblings have all moved.
- A link or a fold row has its parent's inset and width, with no minimum of its own, and counts as a row for `near_rows`.
- A continuation view doesn't repeat the parent. Its replies start at the left edge, and each has a back link.
- Continuation views are numbered in the reading order of their first replies.
- A minimum width of 0 counts as 1, so that the row's marker is on the screen.
- One missing parent or circle has the whole discussion refused, so a host has to list a deleted comment for as long as it lists its replies, even to clear them out. The item that's named for a circle may be a reply below it.
- No items give one empty view, and a screen of width 0 gives rows of width 0.
- A fold keeps a comment's first replies, and hides the rest with their branches. The smallest of a comment's folds counts. One that keeps every reply, or whose comment is hidden, has no effect.
- A fold row is in the folded comment's view, after the kept replies and their branches, even if the hidden replies would have moved. The comment's rail ends there, and the row is the place of each comment behind it.
- A link covers only kept replies. A view with nothing left to show goes, and the others are numbered without gaps.
- Revealing a comment raises each fold that cuts it off just far enough to keep the reply that leads to it, and leaves the others, its own included, as they are.
- A broken tree is refused first, even if the broken part would be hidden. Then comes the first fold that names no comment, and last a comment to reveal that isn't in the list.
- A placeholder can make a fork, and a run of deleted comments above a reply keeps a placeholder for each.
- An item that a host marks as a placeholder itself counts as deleted when it's cleared. Laying out, folding and revealing ignore the mark.
