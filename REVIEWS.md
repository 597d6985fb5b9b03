# Reviews

## 2027-01-08: the whole package, at 1d2cf64
No bug found.

### What was tried
All of it ran from a separate program that imports the package, apart from the demo.
- 30,000 random threads were cleared, laid out, folded and revealed, and every field of each answer matched a model written in Python. They had shuffled lists, several top-level comments, text ids, many equal widths, and repeated deletions and folds. Screens, steps, minimum widths, `near_rows` and `keep` went from their least values up to 2^56.
- Refusals, alone and together: a comment that answers itself, deleted circles, a deleted comment with a missing parent, a repeated id, a bad deletion, and folding or revealing in a thread that was cleared to nothing. Each named something at fault, in the documented order.
- A million comments in eight shapes and in one circle, listed forward, backward and shuffled, with widely spaced ids, two million deletions and a fold on every comment. No call took more than 0.6 s.
- README.md's three examples print what it shows. The demo runs at widths of 3 and of 2^56, and refuses 2, -1 and a word.

### For the owner to decide
These are documented, so they aren't bugs, but each could hurt a user.
1. **Clearing a cleared thread can show a deleted comment's words.** B and D answer A, and C answers B. Deleting B gives it the origin `:placeholder(1)`. If a host then deletes D from that answer's `items`, B comes back as `:comment(1)`, with no refusal. README.md warns against this, but it's the obvious way to handle a second deletion. Is the warning enough?
2. **Placeholders still cost rows, and are counted.** In a chain of 42 whose middle 40 are deleted, a reader scrolls past 40 rows of "[deleted]". Folded at the top, it says that 41 are hidden, and one of them can be read. A placeholder also uses up a fold's `keep`, so "keep 1" can show "[deleted]" and hide the first reply that can be read. This is the first open question in NOTES.md.
3. **A placeholder keeps its comment's minimum width.** On a screen of 30, B and C answer A, and D answers B. If B needs 30 and is deleted, its placeholder and D still go to another view. They stay if the host gives B a width of 11. This is the second open question in NOTES.md.

Memory on very wide screens is as README.md warns, and the ticket on folding settled that. 20,000 comments in nested forks took 1.1 GB at a width of a billion.

### What's called proved
Each sentence was read against its claims. One could mislead, and is corrected: that any claim on a host's own function gets `items_of` proved for the host's types. Only what that claim says is proved. With a copy of `items_of` changed to drop a parent, a host's claims about size and widths still passed. A claim of `are_items_for` failed on that copy, and passed on the real one.
