# Cheapest Offer at Any Tonnage
The command `offers` keeps a chartering desk's book of offers, and names the cheapest one for any cargo. Each offer is a fixed charge plus a price per ton, so the best choice depends on the cargo's size. A tie goes to the earlier offer. An offer that wins nowhere is kept, and takes over when its betters are withdrawn.

## Getting started
Build it with `stet build -o tmp/offers`, and put that file on your PATH. This example creates a book in the folder `desk`, adds three offers and asks which is cheapest for 2,000 tons.

    $ offers desk init
    $ offers desk add 1000 30
    added offer 1: 1000 + 30 per ton
    $ offers desk add 3500 27
    added offer 2: 3500 + 27 per ton
    $ offers desk add 4000 27.5
    added offer 3: 4000 + 27.5 per ton
    $ offers desk best 2000
    offer 2: 3500 + 27 per ton, 57500 in all
    $ offers desk withdraw 2
    withdrew offer 2: 3500 + 27 per ton
    $ offers desk best 2000
    offer 3: 4000 + 27.5 per ton, 59000 in all

| `offers BOOK …` | What it does |
|-|-|
| `init` | Creates an empty book in the folder BOOK. |
| `add FIXED RATE` | Adds an offer, and gives it a number that's never used again. |
| `withdraw OFFER` | Withdraws the offer with that number. |
| `best TONS` | Names the winner for a cargo, and its cost. |
| `stretches` | Lists who wins at which tonnages. |
| `list` | Lists every live offer, whether or not it wins anywhere. |
| `batch` | Runs requests from standard input, and saves all of their changes or none. |
| `check` | Looks through the whole book for damage. |

## Using it
### Numbers
An amount, which is a charge or a price, has up to four decimal places. A tonnage is written as `1200`, `12.5` or `2500/3`. Only an amount may have an exponent, as in `3.5e3`. Zeros at the end of the decimals don't count. An amount that's too large, or a tonnage that's too large or too fine, is refused as `out of range`.

### Limits and stretches
An offer with `--min` or `--max` competes only for the cargoes from its min to its max, both included. The limits follow the rate in either order, and either may be left out. A *stretch* is a range of tonnages that has one winner, or none. In it, a square bracket includes its tonnage and a round one doesn't.

    $ offers ships init
    $ offers ships add 1000 30 --max 5000
    added offer 1: 1000 + 30 per ton, max 5000
    $ offers ships add 3500 27 --min 500 --max 6000.5
    added offer 2: 3500 + 27 per ton, min 500, max 12001/2
    $ offers ships best 7000
    no offer takes that cargo
    $ offers ships stretches
    [0, 2500/3] offer 1: 1000 + 30 per ton, max 5000
    (2500/3, 12001/2] offer 2: 3500 + 27 per ton, min 500, max 12001/2
    (12001/2, inf) no offer
    $ offers ships stretches --whole
    0 to 833 tons, offer 1: 1000 + 30 per ton, max 5000
    834 to 6000 tons, offer 2: 3500 + 27 per ton, min 500, max 12001/2
    6001 tons and up, no offer

`--whole` prints a rate card in whole tons, on which each line includes both of its figures. It leaves out a stretch that has no whole tonnage, so **for a cargo with a fraction of a ton, ask `best`.**

A book from before offers had limits opens as it is. **Once this program has created or changed a book, that older one calls it damaged,** even if no offer has limits.

### Batches
A batch has one request on each line: `add` with any limits, `withdraw`, `best`, `stretches`, `stretches --whole` or `list`. A bad line is refused with its number and the part that's wrong, and then nothing is saved. A batch that fails prints no answers, and blank lines are skipped.

    $ printf 'withdraw 3\nadd 3000 28\nbest 2000\n' | offers desk batch
    withdrew offer 3: 4000 + 27.5 per ton
    added offer 4: 3000 + 28 per ton
    offer 4: 3000 + 28 per ton, 59000 in all

Every line has to end with a newline, even the last. If anything but white space is left without one, the batch may have been cut off, so it's refused. But **a batch that's cut exactly between two lines can't be told from a shorter one, and is saved.** So is one that's cut in the white space at the start of a line.

### Exit codes
| Code | Meaning | Was the change saved? |
|-|-|-|
| 0 | Done | Yes |
| 1 | The offer to withdraw isn't live | No |
| 2 | A bad argument, or a batch line that's bad or unfinished | No |
| 3 | A file can't be read or written, or is damaged, or the book was moved, removed or replaced | No |
| 4 | The disk failed just as the change was committed | Unknown, so `list` before you add again, as after a crash |
| 5 | The output was lost | Yes |

### Sharing a book
Several commands can use a book at once. Those that have to wait take their turns in the order that they came, and queries share a turn. So **a change that's suspended, as by Ctrl-Z, can hold up every other command** until it's resumed or killed, even if it was only waiting.

The offers are in `desk/pages`, and a change is first saved in `desk/journal`. The journal gets the permissions and the group that `pages` has at that moment, whatever the umask.

## Looking after a book
### Copying it
To copy a book while it may be changing, hold its lock and copy it to a folder that doesn't exist yet.

    flock -s desk/pages cp -a desk backup && offers backup check

**Check the copy afterwards, and never the book while you hold its lock.** If a change arrives meanwhile, it waits for your lock, `check` waits behind it, and the whole desk hangs.

### Restoring it
To restore a backup, make a whole copy of it beside the book, and swap the two folders while you hold both locks.

    test ! -e desk.new && cp -a backup desk.new && offers desk.new check && sync &&
      flock desk/pages flock desk.new/pages sh -c 'mv -T desk desk.old && mv -T desk.new desk && sync'

That waits for a change that has the book, and keeps the old book as `desk.old`. Every change that's saved from then on is in the restored book. If `desk` is gone, use `mv -T desk.new desk && sync` as the second line.

**Before you restore a second time, rename or remove `desk.old`.** If it's still there, the restore fails and leaves `desk` as it was. It also leaves `desk.new`, and every later try then stops without a word. To recover, remove `desk.new`, move `desk.old` away, and run both lines again.

A command whose book is moved, removed or replaced while it waits, for its turn or for a batch's input, says so, exits with 3 and changes neither book. So does a change whose book is replaced before it starts to save. Any other way of restoring still has these risks.
- **Don't copy into a book's folder. `cp -a backup/. desk/` leaves any journal that `desk` has, and it's then mixed into the backup without warning.** Such a copy also overwrites `pages` in place, which a waiting command takes for another's change, and which can damage a book that's in use. So can replacing just `pages`.
- If the folder is moved or replaced without its lock, a change that has started to save goes into the old book, and exits with 0 and a warning. A query that already has its turn answers from the old book.
- A command that starts while `cp -a backup desk` is still running sees half a book, and a change could damage it.

### Checking it for damage
Each page and journal is checked against its checksum as it's read. But a page can be intact and out of date, if a disk dropped a write that it had confirmed. A command exits with 3 if it notices that pages don't fit together, as when offers are out of order or a live offer's number would be given again. **Otherwise it can give a wrong answer, or make a change on top of the damage.** For example, a header from before the book's first offer with limits hides all such offers.

So run `check` after a disk has misbehaved. It reads every page, and works out the winners again from the offers. It can't notice old pages that still fit together, such as a header from before some offers that have all been withdrawn.

## Speed and size
A million offers without limits take about 100 MB, and `best`, `add` or `withdraw` on them takes a few milliseconds. In a batch, a change takes about 15 µs for random offers, and 100 µs if every offer wins somewhere. **Offers that all tie at one tonnage, as those with no fixed charge do, are slow to add as well as to withdraw.** Each can take up to 1 ms, so a batch of 100,000 may keep other commands waiting for about a minute. A batch is held in memory, at about 250 bytes for each offer added.

100,000 offers with limits take about 30 MB. On them, `add` or `withdraw` takes a few milliseconds, and `stretches`, with or without `--whole`, `check` or a batch that adds them all takes about a second or less. The work of `best` grows in step with their number. It takes about 10 ms if the file is in the system's cache, or 1.5 ms in a batch. On a million, which outgrow the processor's cache, it takes 90 ms, or 26 ms in a batch that keeps about 100 MB in memory.

## What's proved
A book is *sound* if its trees are in order and agree on its offers, every recorded point at which the lead passes is true, and no offer's number is shared or still to be given out. A proof can't see into a file, so the first list holds for a sound book of any size, **provided that each page which is read is that book's,** and says what's true when a request succeeds.
- `best` names the cheapest live offer that takes the cargo, and at equal cost the earliest. It says `no offers` or `no offer takes that cargo` just when that's the case.
- If there are offers, the stretches cover every tonnage once and in order, as the lines of `--whole` do every whole tonnage. None is empty, and each agrees with `best` wherever `best` can be asked. With `--whole`, or if some live offer has limits, neighbors have different winners.
- `list` has every live offer once. Their order is checked on every call.
- A new book is empty and sound. `add` and `withdraw` change just that offer and leave the book sound, as do the pages that they hand to the journal. No number is given twice, and a live offer is never refused as not live.
- The text of each of those answers says just what was found or changed.

The second list holds whatever is in the pages.
- An offer takes just the cargoes from its min to its max. Comparisons and crossovers are exact and can't overflow, and every tonnage, amount, cost and bracket is printed exactly.
- A tonnage is read exactly. It's refused only if it's malformed, or as `out of range` if its numerator or denominator is above 2^63 - 1. Those count before any reducing, and a decimal is its digits, without trailing zeros, over a power of ten.
- A batch's input is refused just when a line is bad or unfinished, with the number of the first such line. Cutting it off may drop requests, but never alters one. Its requests are answered in order, and no change is saved, or answer printed, unless all of them were.
- `best`, `stretches` and `list` change no offer, and a command that asks for nothing else neither saves nor applies a journal. Apart from opening the book and printing, they never panic unless the stack runs out, and they give up after 51 levels of pages.
- A page reads back as it was written, and isn't used unless it matches its checksum. Only a page that's free or beyond the file's end is taken for new use.
- Every command but `init` locks the book, tries to sync its folder and checks that it's still in place. A change is saved only under a lock that isn't shared. Its journal is durable before any page is overwritten, and is removed only after those are synced. If saving a journal fails, it's removed or the change is reported as in doubt.

## What's only tested
- The proofs about locks and journals give only the order of the steps. **Which file is locked and written, and what bytes go into it, is only tested.** So is the link between one command's proof and the next, which is that the files give back the pages that were committed.
- **The command's outer layer** reads the command line, hands its requests to the engine just once, passes on the answers and chooses the exit code.
- A batch's blank lines, words, amounts and limits are read correctly, and a refusal names the right part and reason. A cost is a decimal or a fraction as it should be.
- A kill, a power cut or a failing disk at any step leaves the old book or the new one, and loses nothing that was confirmed.
- Commands that run at once act as if they took turns, and none is kept out by later ones. Each notices if its book is replaced, and restoring as above loses nothing.
- A journal has the permissions of `pages` from its first byte. No second user was tried.
- Commands on a sound book do succeed, as they do on one from before offers had limits.
- The trees stay balanced, nodes fit their pages and no page is leaked. A stretch isn't split in two when no offer has limits, and a line of `--whole` that starts at 2^63 names the right offer.
- `check` finds each kind of flaw and counts the winners. A page that's out of date or malformed makes no change panic.
- A command makes at most two reads for each page of a tree that it uses, and a batch of `best` has no sudden slowdown up to a million offers. Commands on 100,000 offers with limits are held to a time.

## The code
A command is read by src/main.stet, src/requests.stet and src/batch.stet, carried out by src/transaction.stet, and answered in the words of src/wording.stet.

src/book.stet is the interface to the engine, which keeps B+ trees in pages of 4 KB. For the offers without limits, each branch records its *crossovers*, the exact points at which each child takes the lead, so `best` reads one page at each level (src/crossovers.stet). The offers with limits have trees of their own, in which `best` compares every offer whose min isn't above the cargo (src/section.stet).

src/layout.stet says how the proofs see the pages, and src/proofs has the lemmas. A module's tests are beside it, src/scenes tries the whole command on a simulated machine, and test/ tries the built program. Check a change with `stet prove --thorough` and `stet test --thorough --scripts`, and keep the rules in NOTES.md.
