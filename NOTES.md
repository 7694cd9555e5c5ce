# Notes

## Open questions about the spec
None.

## Rules that must always hold
1. The winner for a cargo is the one that comparing every live offer which takes it would find, and a tie goes to the earlier offer. No offer ever wins a cargo outside its limits, and a user is told that none takes it only when that's so.
2. Crossover points are exact. The stretches cover every tonnage once, gaps included, and the lines of `stretches --whole` cover every whole tonnage once. Both agree with `best` at each, and in neither do neighbors name the same offer, or both say `no offer`.
3. An offer that wins nowhere is still kept, and takes over when its betters are withdrawn. A withdrawn offer never wins.
4. A change that was confirmed survives a crash or a power cut, with its offers' limits. One that was interrupted is made whole or not at all.
5. Commands that run at the same time act as if they had taken turns.
6. A page whose bytes are damaged, in a limit or anywhere else, is reported, and never used for an answer. One that's intact but out of date or malformed never crashes or hangs a command.
7. A query never changes the book.
8. Wherever a batch's input is cut off, either it's refused and the book is unchanged, or just the whole lines before the cut are carried out. No request is ever carried out in a shortened form.
9. A number is read exactly or refused, and never rounded.
10. A book that an earlier version wrote opens as it is, even with a journal.
11. Restoring a backup as README.md says never damages it, and every change that's confirmed afterwards is in the restored book.

## Other rules
### Offers and numbers
- An offer is known only by its number. The book gives out 1, 2, 3 and so on, and the earlier offer is the one with the lower number. So adding the same terms twice makes two offers, and one that's withdrawn and added again loses its place in ties.
- A charge or a price may be zero, but not negative, and is at most 922,337,203,685,477.5807. One with a fifth decimal place is refused for that, and a negative one for being negative, unless it's too large either way, which is `out of range`.
- A min may equal the max, and either may be zero. A min of zero, however it's written, is no min, and isn't printed.

### Answers
- A cost is printed as a decimal if four places hold it exactly, and otherwise as a fraction. A tonnage is printed as a whole number or a fraction in its lowest terms.
- An empty book has no stretches, and no lines with `--whole`. `best` succeeds even if it has no offer to name.
- Zero tons is a cargo, so the stretches start at 0. A single tonnage can be a stretch, as where an offer wins a tie there and wins nowhere else.
- An offer may win several stretches, and `check` counts it once.
- A book whose offers take no whole tonnage has the one line `0 tons and up, no offer` in `stretches --whole`. After a max of 2^63 - 1, the final line starts at 9223372036854775808, though that's a ton more than `best` can be asked for.

### Options and batches
- These are refused with exit code 2, and make a batch's line invalid: a min above the max, an option that's given twice or to another command, a limit whose tonnage is missing or bad, and `--whole` with a value.
- The command line also takes `--min=8000`, and a limit that comes before the amounts, as with any option. A batch's line takes neither.
- A batch's queries see its earlier changes. No command prints anything until its change is durable.
- A batch's lines are all read before any is carried out, so a bad or unfinished line exits with 2 even if an earlier one withdraws an offer that isn't live. Blank lines count toward the number of the line that's reported.
- A carriage return and a newline end a line, but a carriage return alone doesn't. A blank line may have Unicode's spaces too, and so may what follows the last newline.

### Waiting
- A command waits, with no time limit, while another has the book. A change passes a waiting query which could have had the book for half a second, as one that's suspended could. A `flock` of `pages` has no place in the order of those that wait.
- A command's book is the one that had the name when it started. If there was none, a batch takes the one that's there when its input ends. A change also counts its book as replaced if the size or the modification time of `pages` changes during its turn, even by `touch`.

### Files and memory
- Only `init` creates a book, and it refuses a folder that already has a book's pages or journal.
- If the journal is saved but the pages can't be written, the change succeeds with a warning. Queries see it, and later changes fail until it can be written. So a copy of a book has to include its journal.
- A journal belongs to whoever made the change, or to the owner of `pages` if that was root. If that user isn't in the group of `pages`, the journal's permissions are narrowed, so that nobody gains access.
- A kill can leave `.journal.draft` in the folder. It's no part of the book, and the next change removes it.
- A power cut doesn't take back what a command showed, unless the book's folder couldn't be synced. Then a change is refused, and a query answers with a warning and exit code 0.
- The file of pages never shrinks, but freed pages are used again. A book's first offer with limits takes two pages, which stay in use even if all such offers are withdrawn.
- A command keeps in memory the pages that it has to read again, so a long batch may come to hold the whole book.
