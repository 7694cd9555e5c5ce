# Notes

## Open questions about the spec
- **How is an offer named?** The spec doesn't say. The book numbers its offers 1, 2, 3 and so on as they arrive, and "earlier" means the lower number. It keeps no label, such as a ship's name.
- **Can a charge or a price be negative?** Taken as no. Either may be zero.
- **Is zero tons a cargo size?** Taken as yes, so the stretches start at 0.
- **Is a single tonnage a stretch?** Taken as yes. Where several offers cost the same at one point, the earliest may win there and nowhere else, and leaving it out would make the list disagree with a query.
- **Does every command have to notice a page that's intact but out of date?** Taken as no, since only a disk that drops a confirmed write leaves one, or a copy made during a change. Such a book can name a withdrawn offer as the winner, or give a withdrawn offer's number out again, and `check` doesn't always notice. To notice any one such page, the header and each branch would have to record the checksums of the pages below them, which changes the file's format and makes every change write its whole path to the root.
- **Should a query answer if the book can't be synced?** Taken as yes, with a warning and exit code 0, so that a failing disk can still be read. A power cut could then change the answer. The alternative is to exit with 3.
- **Does a batch have to mark its end?** Taken as no. If the program that feeds it dies, what has arrived is saved, even `add 1000 3` cut from `add 1000 30`. Requiring a closing line would catch that, and refuse today's batches.

## Rules that must always hold
1. The winner for my cargo is the one I'd find by comparing every live offer, and a tie goes to the earlier offer.
2. Crossover points are exact. The stretches cover every tonnage once, and each names the offer that wins all through it.
3. An offer that wins nowhere is still kept, and takes over when its betters are withdrawn. A withdrawn offer never wins.
4. A change that was confirmed survives a crash or a power cut. One that was interrupted is made whole or not at all.
5. Commands that run at the same time act as if they had taken turns.
6. A page whose bytes are damaged is reported, and never used for an answer. One that's intact but out of date or malformed never crashes or hangs a command.

## Other rules
- An offer's number is never used again. Adding the same terms twice makes two offers, and an offer that's withdrawn and added again loses its place in ties.
- Numbers have 64 bits. An amount is at most 922,337,203,685,477.5807, and a tonnage's numerator and denominator, as written, are each below 2^63. Anything larger or finer is refused, and never rounded.
- A tonnage is printed as a whole number or a fraction in its lowest terms. A cost is a decimal if four places hold it exactly, and otherwise a fraction.
- Only `init` creates a book, and it refuses a folder that already has a book's pages or journal.
- `best` on an empty book prints `no offers`, and succeeds.
- A command waits, with no time limit, while another has the book. New queries wait behind a change that's waiting, and otherwise waiters are served in no set order. A command prints nothing until its change is durable.
- A batch skips blank lines. Its queries see its earlier changes, and if it fails it prints no answers.
- If the journal is saved but the pages can't be written, the change succeeds with a warning. Queries see it, and later changes fail until it can be written. So a copy of a book has to include its journal.
- A command syncs the book's folder first, so a power cut doesn't take back what it showed. If that sync fails, a change is refused.
- The file of pages never shrinks, but freed pages are used again.
