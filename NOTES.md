# Notes

## Open questions about the spec
- **May a single reply share an inset with its parent's siblings?** The spec wants single replies run straight down, and never drawn as the parent's sibling. Here they keep the inset, and the rails tell them apart: a sibling hangs from the grandparent's rail by an elbow, and a single reply hangs straight from its parent. So a host has to draw the rails.
- **When does the screen "allow" a minimum width?** Here, whenever that minimum is no more than the screen's width. An item that needs more gets the whole screen.
- **Does a link to a continuation view need a minimum width?** The spec only promises one to items. Here a link has its parent's width, which can be as little as 1. The alternative is a parameter for it, which would narrow some steps and move some parents.
- **Are wide screens in scope for very deep threads?** Each row lists all the rails beside it, so memory grows with the rows times `width / narrow`. That's little on a phone, but 20,000 items in nested forks take 1.1 GB if the width is as good as unlimited. The alternatives are to limit the rails in a view, or to have rows share them, which changes `Rails`.

## Rules that must always hold
1. Every comment is shown exactly once.
2. A reply comes after the comment that it answers.
3. A comment is never squeezed below its minimum width, unless it has the whole screen. No comment or link runs off the screen.
4. I can always tell who answered whom: the insets, rails and continuation links give back exactly the original tree, with siblings in their order. A rail is drawn all the way from a comment to each of its replies, or to their link.
5. A reply never looks like its parent's sibling.
6. Only a real fork costs indentation. An only reply runs straight down.
7. I'm only sent to another view for a reply that wouldn't fit here even with the narrowest steps.
8. Each continuation view has just one link, which says truly how much is behind it.
9. Naming parents by id changes nothing: each comment keeps its parent and its minimum width.

## Other rules that a user would notice
- Siblings that stay in a view share an inset, so one deep or wide branch narrows the step for its siblings too. Their own replies can still get wide steps.
- Only the replies that don't fit move. Consecutive ones share a continuation view, and their siblings stay where they were.
- A fork still indents a reply whose siblings have all moved.
- A link row has its parent's inset and width, and counts as a row for `near_rows`.
- A continuation view doesn't repeat the parent. Its replies start at the left edge, and each has a back link.
- Continuation views are numbered in the reading order of their first replies.
- A minimum width of 0 counts as 1, so that the row's marker is on the screen.
- One missing parent or circle has the whole discussion refused, so a deleted comment needs an item for as long as its replies stay. The item that's named for a circle may be a reply below it.
- No items give one empty view, and a screen of width 0 gives rows of width 0.
