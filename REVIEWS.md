# Reviews

## 2027-01-08: the whole package, at 1d2cf64
No bug found.

### What was tried
All of it ran from a separate program that imports the package, apart from the demo.
- 30,000 random threads were cleared, laid out, folded and revealed, and every field of each answer matched a model written in Python. They had shuffled lists, several top-level comments, text ids, many equal widths, and repeated deletions and folds. Screens, steps, minimum widths, `near_rows` and `keep` went from their least values up to 2^56.
- Refusals, alone and together: a comment that answers itself, deleted circles, a deleted comment with a missing parent, a repeated id, a bad deletion, and folding or revealing in a thread that was cleared to nothing. Each named something at fault, in the documented order.
- A million comments in eight shapes and in one circle, listed forward, backward and shuffled, with widely spaced ids, two million deletions and a fold on every comment. No call took more than 0.6 s.
- README.md's three examples print what it shows. The demo runs at widths of 3 and of 2^56, and refuses 2, -1 and a word.

### For the owner to decide
These are documented, so they aren't bugs, but each could hurt a user.
1. **Clearing a cleared thread can show a deleted comment's words.** B and D answer A, and C answers B. Deleting B gives it the origin `:placeholder(1)`. If a host then deletes D from that answer's `items`, B comes back as `:comment(1)`, with no refusal. README.md warns against this, but it's the obvious way to handle a second deletion. Is the warning enough?
2. **Placeholders still cost rows, and are counted.** In a chain of 42 whose middle 40 are deleted, a reader scrolls past 40 rows of "[deleted]". Folded at the top, it says that 41 are hidden, and one of them can be read. A placeholder also uses up a fold's `keep`, so "keep 1" can show "[deleted]" and hide the first reply that can be read. This is the first open question in NOTES.md.
3. **A placeholder keeps its comment's minimum width.** On a screen of 30, B and C answer A, and D answers B. If B needs 30 and is deleted, its placeholder and D still go to another view. They stay if the host gives B a width of 11. This is the second open question in NOTES.md.

Memory on very wide screens is as README.md warns, and the ticket on folding settled that. 20,000 comments in nested forks took 1.1 GB at a width of a billion.

### What's called proved
Each sentence was read against its claims. One could mislead, and is corrected: that any claim on a host's own function gets `items_of` proved for the host's types. Only what that claim says is proved. With a copy of `items_of` changed to drop a parent, a host's claims about size and widths still passed. A claim of `are_items_for` failed on that copy, and passed on the real one.

## 2027-01-08: where the review above didn't look, at 76b45bd
No bug found.

### What was tried
- 5,000 sessions of 100 turns, by a host that follows README.md: it keeps folds by its own comments, and clears its whole list each time. The turns replied, deleted, restored, folded, revealed and changed the width. No deleted comment was shown, every item was shown or counted, and each revealed comment appeared. Deleting, revealing and changing the width never hid another comment.
- `items_of` with ids that the proof leaves out: records, variants, pairs of texts that join to the same text, and optionals. Also texts that are empty or differ only by case, a NUL or how an accent is spelled, and the least and greatest Ints. Every parent was right. A million ids that share their low bits, or 200 to 400 bytes of text, took under 1 s.
- 3,000 random threads were cleared, revealed and laid out both natively and as JavaScript, with values around 2^31, 2^53 and 2^56. The answers were the same. In JavaScript, a chain of 200,000 took 0.4 s for all three.
- Shipping: the package passes `stet release`. A program that adds it passes `stet prove deps`, and its own release under `must only panic explicitly`.
- The demo's `draw_row`, on CR LF, tabs, flags, lone accents, control characters, text that looks like rails, and texts of a million characters, which took under 0.1 s.

### For the owner to decide
None of these breaks a rule, but each could hurt a user. The three above are still open.
1. **Narrow placeholders can give each reply a view of its own.** The screen is 30 wide, and comments need 24. Below the top comment are 20 levels. Each has a reply that's kept, and then a deleted one, which the next level answers. Before the deletions, that's 3 views. Once it's cleared, with a width of 11 for placeholders as README.md advises, it's 15: the placeholders still fit, so they keep indenting in the main view, and 14 readable replies each go behind a link of their own. With a width of 24 for placeholders, it's 3 views again. So either answer to NOTES.md's second open question has a cost, and the notes give only one.
2. **A late reply to a deleted comment can hide what the reader was reading.** B and C answer A, B is deleted, and A keeps 1, so A and C are shown. Then D arrives, answering B, as when it was written just before the deletion. B comes back as a placeholder and uses up the `keep`, so C is hidden, though no fold changed. Restoring a deleted comment can do the same. A reply to any comment that hadn't been cleared out never hid one.
3. **The demo's drawing passes terminal escapes through.** `draw_row` on `"eve: hi\u{1b}[1A\u{1b}[2K"` returns both escapes as they are, and in a terminal they erase the line above, which is someone else's. The demo only draws its own fixed comments, but README.md points hosts to it for drawing in a terminal, with no warning.
4. **One missing parent leaves nothing to show.** If comment 1 is at the top, 2 answers 1, and 4 answers a 3 that isn't listed, `items_of` refuses all three. A host that loads a page at a time, or has erased a deleted comment from its store, has to make up the missing parents itself. NOTES.md says so, and the ticket on clearing keeps that refusal.
