# Cheapest Offer at Any Tonnage
A storage engine for a chartering desk, and the command `offers` that drives it. Each offer is a fixed charge plus a price per ton, and may have a least and a greatest cargo. The engine names the cheapest one that takes a cargo, gives ties to the earlier offer, and brings hidden offers back when a better one is withdrawn.

Build it with `stet build -o tmp/offers`, and put that file on your PATH.

    $ offers desk init
    $ offers desk add 1000 30
    added offer 1: 1000 + 30 per ton
    $ printf 'add 3500 27\nadd 4000 27.5\n' | offers desk batch
    added offer 2: 3500 + 27 per ton
    added offer 3: 4000 + 27.5 per ton
    $ offers desk stretches
    [0, 2500/3] offer 1: 1000 + 30 per ton
    (2500/3, inf) offer 2: 3500 + 27 per ton
    $ offers desk withdraw 2
    withdrew offer 2: 3500 + 27 per ton
    $ offers desk best 2000
    offer 3: 4000 + 27.5 per ton, 59000 in all
    $ offers desk list
    offer 1: 1000 + 30 per ton
    offer 3: 4000 + 27.5 per ton
    $ offers desk check
    ok: 2 offers (2 winning) in 3 pages (0 free)

An offer with `--min` or `--max` competes only for the cargoes from its min to its max, both included.

    $ offers ships init
    $ offers ships add 1000 30 --max 5000
    added offer 1: 1000 + 30 per ton, max 5000
    $ offers ships add 20000 25 --min 8000 --max 20000
    added offer 2: 20000 + 25 per ton, min 8000, max 20000
    $ offers ships best 6000
    no offer takes that cargo
    $ offers ships stretches
    [0, 5000] offer 1: 1000 + 30 per ton, max 5000
    (5000, 8000) no offer
    [8000, 20000] offer 2: 20000 + 25 per ton, min 8000, max 20000
    (20000, inf) no offer

`stretches --whole` prints them in whole tons, as a rate card.

    $ offers ships add 3500 27 --max 6000.5
    added offer 3: 3500 + 27 per ton, max 12001/2
    $ offers ships stretches --whole
    0 to 833 tons, offer 1: 1000 + 30 per ton, max 5000
    834 to 6000 tons, offer 3: 3500 + 27 per ton, max 12001/2
    6001 to 7999 tons, no offer
    8000 to 20000 tons, offer 2: 20000 + 25 per ton, min 8000, max 20000
    20001 tons and up, no offer

- The limits follow the rate, in either order, on the command line or in a batch. Each is a tonnage, and either may be left out.
- A book from before offers had limits opens as it is. **Once this program has created or changed a book, that older one calls it damaged,** even if no offer has limits.
- `desk` is the folder that holds the book. A journal in it gets the permissions and the group that `desk/pages` has at that moment, whatever the umask.
- Commands that have to wait take their turns in the order that they came, and queries share a turn. So **a change that's suspended, as by Ctrl-Z, can hold up queries** and other changes until it's resumed or killed, even if it was only waiting.
- An amount has up to four decimal places. A tonnage is written as `1200`, `12.5` or `2500/3`. Zeros at the end of the decimals don't count. An amount that's too large, or a tonnage that's too large or too fine, is refused as `out of range`, and a bad line of a batch is refused with its number and the part that's wrong.
- In a stretch, a square bracket includes its tonnage and a round one doesn't.
- With `--whole`, a line includes both of its figures, and names what `best` would at every whole tonnage in it. A stretch that has no whole tonnage is left out, so **for a cargo with a fraction of a ton, ask `best`.**
- `batch` reads `add`, `withdraw`, `best`, `stretches`, `stretches --whole` and `list` from standard input, one to a line, and saves all of its changes or none.
- Every line of a batch has to end with a newline, even the last. If anything but white space is left without one, the batch may have been cut off, so it's refused with exit code 2. A batch has no closing line, so **one that's cut exactly between two lines can't be told from a shorter batch, and is saved.** So is one that's cut in the white space at the start of a line.

| Exit code | Meaning | Was the change saved? |
|-|-|-|
| 0 | Done | Yes |
| 1 | The offer to withdraw isn't live | No |
| 2 | A bad argument, or a batch line that's bad or unfinished | No |
| 3 | A file can't be read or written, or is damaged, or the book was moved, removed or replaced | No |
| 4 | The disk failed just as the change was committed | Unknown, so `list` before you add again, as after a crash |
| 5 | The output was lost | Yes |

## Copying and restoring a book
To copy a book while it may be changing, hold its lock and copy to a new folder.

    flock -s desk/pages cp -a desk backup && offers backup check

**Check the copy afterwards, and never the book while you hold its lock.** If a change arrives meanwhile, it waits for your lock, `check` waits behind it, and the whole desk hangs.

To restore it, make a whole copy beside the book, and swap the two folders while you hold both locks.

    test ! -e desk.new && cp -a backup desk.new && offers desk.new check && sync &&
      flock desk/pages flock desk.new/pages sh -c 'mv -T desk desk.old && mv -T desk.new desk && sync'

That waits for a change that has the book, and keeps the old book as `desk.old`, which mustn't exist yet. Every change that's saved from then on is in the restored book. If `desk` is gone, use `mv -T desk.new desk && sync` as the second line.

A command whose book is moved, removed or replaced while it waits, for its turn or for a batch's input, says so, exits with 3 and changes neither book. So does a change whose book is replaced before it starts to save. Restoring in any other way than the one above still has these risks.
- **Don't copy into a book's folder. `cp -a backup/. desk/` leaves any journal that `desk` has, and it's then mixed into the backup without warning.** Such a copy also overwrites `pages` in place, which a waiting command takes for another's change, and which can damage the book if a command is using it. So can replacing just `pages`.
- If the folder is moved or replaced without its lock, a change that has started to save goes into the old book. It exits with 0, and warns of that. A query that already has its turn answers from the old book.
- A command that starts while `cp -a backup desk` is still running sees half a book, and a change could damage it.

## How it works
`desk/pages` holds B+ trees in checksummed pages of 4 KB. The offers without limits are in two of them. One has them by falling rate, and each of its branches records the exact point at which each child takes the lead (src/crossovers.stet). So `best` reads one page at each level, and a change repairs crossovers only as far up as the offer's subtree leads. The other tree finds an offer by its number. A change is saved in `desk/journal` before any page is overwritten (src/journal.stet). Commands line up for the file's lock by tickets (src/queue.stet). src/book.stet is the engine's interface.

The offers with limits are in two more trees, by min and by number, which are made when the first is added (src/section.stet). Such an offer can win many stretches, so those trees record no crossovers. `best` compares each of them whose min isn't above the cargo (src/by_min.stet), and `stretches` and `check` work out where they win (src/envelope.stet).

`stretches --whole` makes one more pass over the exact stretches (src/rate_card.stet), and takes about as long as `stretches`.

A million offers without limits take about 100 MB, and `best`, `add` or `withdraw` on them takes a few milliseconds. In a batch, a change takes about 15 µs for random offers and 100 µs if every offer wins somewhere. The slowest case found takes 1 ms: withdrawing the winner among offers that all tie at one tonnage. A batch is held in memory, at about 250 bytes for each offer added.

100,000 offers with limits take about 30 MB. On them, `add` or `withdraw` takes a few milliseconds, and `stretches`, `check` or a batch that adds them all takes about a second or less. `best` takes about 10 ms if the file is in the system's cache, or 1.5 ms in a batch, and its work grows in step with their number. On a million, it takes 90 ms, or 26 ms in a batch, which keeps about 100 MB of them in memory. Each comparison is slower there, since they no longer fit in the processor's cache.

## What's proved
A book is *sound* if its trees are in order and agree on its offers, every recorded crossover is true, and no offer's number is shared or still to be given out. A new book is sound.

A proof can't see into a file. So the first list is about any sound book, of any size, **provided that each page which is read is that book's**. It says what's true when a request succeeds, whether alone or after other changes in a batch.
- `best` names a live offer that takes the cargo, and that no other which takes it beats. The cheaper one wins, and at equal cost the earlier one. It says `no offers` just when there are none, and `no offer takes that cargo` just when there are some and none does.
- `stretches` lists stretches in order that cover every tonnage once, or nothing if there are no offers. None is empty. Each one's offer wins all through it, by the rule of `best`, and it says `no offer` only if none takes any of it. If some live offer has limits, neighboring stretches never have the same offer, or both have none.
- The lines of `stretches --whole` cover every whole tonnage once, in order from 0, and there are none if there are no offers. None is empty, and neighbors never have the same offer, or both have none. At every whole tonnage that `best` accepts, which is up to 2^63 - 1, the line agrees with `best`.
- `list` has every live offer once. That they run from the earliest is checked on every call.
- `add` and `withdraw` add or remove just that offer, with its limits, and leave the book sound. So a hidden offer is kept and takes over in its turn, and a withdrawn one never wins. An added offer gets the next number, which never goes down. A withdrawal is refused as not live only if no live offer has that number.
- The text of each answer says just what was found or changed.
- The pages that `init` prepares hold an empty book. Those that a change hands to the journal, together with the pages that it leaves alone, hold the changed book.

The second list holds whatever is in the pages.
- An offer takes just the cargoes from its min to its max, both included, and no offer's min is above its max.
- Comparing two offers is exact and can't overflow, and their crossover is exactly where one starts to beat the other.
- A batch is accepted just when each line that ends with a newline is blank or a valid request, and what follows the last of them is blank. Its requests are those of its whole lines, in order, so cutting a valid batch off may drop requests but never alters one. If a batch isn't accepted, none of it is run, and the refusal has the number of the first line at fault.
- A batch's requests are answered in order, with no answer dropped. Its changes are saved together, and only if every request was answered. No answer is printed until then.
- A stretch's brackets include just the tonnages that are in it. Every tonnage, amount and cost is printed exactly, and a tonnage in its lowest terms.
- A tonnage is read as exactly the number that's written. It's refused only if it's malformed, or its numerator or denominator is above 2^63 - 1, and it's `out of range` just in the second case. A fraction counts as it's written, and a decimal as its digits over a power of ten, without any zeros at the end of its decimals.
- Finding the winner, the stretches or the list never panics on any page, unless the stack runs out, and gives up after 51 levels of pages. That leaves out opening the book and printing.
- A page is taken for new use only if it's free or beyond the end of the file, and never if it holds another of the command's changes.
- A page's bytes read back as that page, limits included, and aren't used unless they match their checksum.
- Asking for whole tons changes no offer, and a command that asks for nothing else neither saves nor applies a journal.
- Every command but `init` takes a lock before it reads the journal, and saves a change only if its lock isn't shared. It also syncs the book's folder first. Only a query goes on if that fails, and it logs a line.
- Every command but `init` checks that its book is still in place once it has its lock, and before it applies a journal. A change checks before it saves one, too. That the check notices a replaced book is only tested.
- A change overwrites no page until a journal of just its pages has been saved durably. If saving the journal fails, it's removed or the change is reported as in doubt. Applying a journal removes it only after a write to each of its pages, and a sync.

Both lists leave out two things.
- **Which file is locked and written, and what bytes go into it.** The proofs about locks and journals give only the order of the steps. The rest is only tested.
- **The command's outer layer** (src/main.stet). It's only tested that a command hands its requests to the engine just once, and passes on the answers that come back.

src/layout.stet says how the proofs see the pages, src/subtree.stet, src/section.stet and src/book.stet define a sound book, and src/proofs has the lemmas.

## What's only tested
- That the journal and the file give back the pages that were committed. This is what joins one command's proof to the next one's. A kill, a power cut or a failing disk at any step leaves the old book or the new one, and loses nothing that was confirmed.
- That commands which run at the same time act as if they took turns, on a simulated machine and in test/races.py, and that they're served in order, so that neither queries nor changes keep the others out.
- That a command keeps to one book at whichever step that's replaced, and that restoring as above loses nothing while others are adding (test/restore.py).
- That a journal has the permissions of `pages` from its first byte. No second user was tried.
- That commands on a sound book do succeed, and don't panic or call it damaged. Deep trees are compared after each change with a model that tries every live offer, and test/large_book_without_limits.py and test/large_books_with_limits.py check large books with exact fractions. The second also holds each command to its time.
- That a command makes at most two reads for each page of a tree that it uses, and that a batch of `best` has no sudden slowdown up to a million offers (test/batch_of_best_scaling.py).
- That the trees stay balanced, that nodes fit their pages, that no page is leaked, and that a stretch isn't listed in two pieces when no offer has limits.
- That a line of `stretches --whole` which starts at 2^63 names the right offer.
- That a book from before offers had limits opens, with a journal too.
- Turning the command line into a request, whether a batch's line is blank, reading its words, amounts and limits, choosing the exit code, the part that a refusal names and its words, and whether a cost is printed as a decimal or a fraction.
- That `check` finds each kind of flaw and counts the winners, and that a page which is out of date or malformed makes no change panic.

## What's checked at run time
Each page and journal is checked against its checksum as it's read.

A page can also be intact but out of date, if a disk dropped a write that it had confirmed. The proofs about a sound book then don't apply. A command exits with 3 if it notices: when a page doesn't start with the offer that its parent records, offers or crossovers are out of order, the pages form a loop, or a page that's in use or a live offer's number would be given again. **Otherwise it can give a wrong answer, or make a change on top of the damage.** For one, a header from before the book's first offer with limits hides all such offers. `check` works out every crossover again from the offers and compares the trees of each pair, so run it after a disk has misbehaved. It can't notice old pages that still make a sound book, such as a header from before some offers that have all been withdrawn.
