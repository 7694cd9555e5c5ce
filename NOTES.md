# Notes

## Open questions about the spec
None.

## Rules that must always hold
1. No offer ever wins a cargo outside its limits. The winner for my cargo is the one I'd find by comparing every live offer that takes it, and a tie goes to the earlier offer. I'm told that none takes it only when that's so.
2. Crossover points are exact. The stretches cover every tonnage once, gaps included, and agree with `best` at each.
3. An offer that wins nowhere is still kept, and takes over when its betters are withdrawn. A withdrawn offer never wins.
4. A change that was confirmed survives a crash or a power cut. One that was interrupted is made whole or not at all.
5. Commands that run at the same time act as if they had taken turns.
6. A page whose bytes are damaged is reported, and never used for an answer. One that's intact but out of date or malformed never crashes or hangs a command.
7. Wherever a batch's input is cut off, either it's refused and the book is unchanged, or just the whole lines before the cut are carried out. No request is ever carried out in a shortened form.
8. A book whose offers have no limits gives the answers that it gave before offers had limits, and as fast. A book that was written then opens as it is, even with a journal.
9. An offer's limits are as safe as the rest of it from crashes, damage and commands that run at once.
10. The lines of `stretches --whole` cover every whole tonnage once, and agree with `best` at each. Neighboring lines never name the same offer, or both say `no offer`.
11. Asking for whole tons never changes the book, and no answer without `--whole` is different or slower for it.
12. Restoring a backup as README.md says never damages it, and every change that's confirmed afterwards is in the restored book.
13. A number is read exactly or refused, and never rounded.

## Other rules
- An offer is known only by its number. The book gives out 1, 2, 3 and so on, and the earlier offer is the one with the lower number.
- A negative charge or price is refused. Either may be zero.
- An offer takes every cargo from its min to its max, both included. They may be equal, and may be zero. A min of zero, however it's written, is no min, and isn't printed.
- A min above the max, a limit that's given twice, or a missing or bad tonnage is refused with exit code 2. In a batch it makes the line invalid.
- The command line also takes `--min=8000`, and a limit that comes before the amounts, as with any option. A batch line takes neither.
- Neighboring stretches never name the same offer, or both say `no offer`. An offer may win several, and `check` counts it once.
- Zero tons is a cargo, so the stretches start at 0. A single tonnage can be a stretch, where an offer wins a tie there and wins nowhere else.
- With `--whole`, a line has just the whole tonnages that its offer wins: `[0, 2000/3]` is `0 to 666 tons`, and `[0, 9000)` is `0 to 8999 tons`.
- With `--whole`, a stretch that has no whole tonnage gets no line, and its neighbors become one line if they have the same offer, or both have none. So a book whose offers take no whole tonnage prints `0 tons and up, no offer`.
- After a max of 2^63 - 1, the final line of `stretches --whole` starts at 9223372036854775808, though that's a ton more than `best` can be asked for.
- `--whole` is refused with exit code 2 if it has a value, is given twice or is given to another command. In a batch that makes the line invalid.
- An offer's number is never used again. Adding the same terms twice makes two offers, and an offer that's withdrawn and added again loses its place in ties.
- Numbers have 64 bits. An amount is at most 922,337,203,685,477.5807, and a tonnage's numerator and denominator are each below 2^63, before the fraction is reduced. An amount with a fifth decimal place is refused for that, and a negative one for being negative, unless it's too large either way, which is `out of range`.
- A tonnage is printed as a whole number or a fraction in its lowest terms. A cost is a decimal if four places hold it exactly, and otherwise a fraction.
- Only `init` creates a book, and it refuses a folder that already has a book's pages or journal.
- `best` prints `no offers` on an empty book, which has no stretches, and `no offer takes that cargo` if there are live offers but none does. Both succeed.
- A command waits, with no time limit, while another has the book. Waiters are served in the order that they came, except that a change passes a waiting query which could have had the book for half a second, as one that's suspended could. A `flock` of `pages` has no place in that order. A command prints nothing until its change is durable.
- A command's book is the one that had the name when it started, even for a batch that's still reading its input. If there was none, a batch takes the one that's there when its input ends. A change also counts its book as replaced if the size or the modification time of `pages` changes during its turn, even by `touch`.
- A batch skips blank lines. Its queries see its earlier changes, and if it fails it prints no answers.
- A batch's lines are all read before any is carried out, so a bad or unfinished line exits with 2 even if an earlier one withdraws an offer that isn't live. The first such line is reported, and blank lines count toward its number.
- A carriage return and a newline end a line, but a carriage return alone doesn't. What follows the last newline is accepted only if it would be a blank line, which may have Unicode's spaces too.
- If the journal is saved but the pages can't be written, the change succeeds with a warning. Queries see it, and later changes fail until it can be written. So a copy of a book has to include its journal.
- A journal belongs to whoever made the change, or to the owner of `pages` if that was root. If that user isn't in the group of `pages`, the journal's permissions are narrowed, so that nobody gains access.
- A kill can leave `.journal.draft` in the folder. It's no part of the book, and the next change removes it.
- A command syncs the book's folder first, so a power cut doesn't take back what it showed. If that sync fails, a change is refused, and a query answers with a warning and exit code 0.
- A command keeps in memory the pages that it has to read again, so a long batch may come to hold the whole book.
- The file of pages never shrinks, but freed pages are used again. A book's first offer with limits takes two pages, which stay in use even if all such offers are withdrawn.
