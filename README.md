# Cheapest Offer at Any Tonnage
A storage engine for a chartering desk, and the command `offers` that drives it. Each offer is a fixed charge plus a price per ton. The engine names the cheapest one for any cargo, gives ties to the earlier offer, and brings hidden offers back when a better one is withdrawn.

Build it with `stet build -o tmp/offers`, and put that file on your PATH.

    $ offers desk init
    $ offers desk add 1000 30
    added offer 1: 1000 + 30 per ton
    $ printf 'add 3500 27\nadd 4000 27.5\n' | offers desk batch
    added offer 2: 3500 + 27 per ton
    added offer 3: 4000 + 27.5 per ton
    $ offers desk stretches
    [0, 2500/3] offer 1: 1000 + 30 per ton
    (2500/3, inf) offer 2: 3500 + 27 per ton
    $ offers desk withdraw 2
    withdrew offer 2: 3500 + 27 per ton
    $ offers desk best 2000
    offer 3: 4000 + 27.5 per ton, 59000 in all
    $ offers desk list
    offer 1: 1000 + 30 per ton
    offer 3: 4000 + 27.5 per ton
    $ offers desk check
    ok: 2 offers (2 winning) in 3 pages (0 free)

- `desk` is the folder that holds the book.
- An amount has up to four decimal places. A tonnage is written as `1200`, `12.5` or `2500/3`.
- In a stretch, a square bracket includes its tonnage and a round one doesn't.
- `batch` reads `add`, `withdraw`, `best`, `stretches` and `list` from standard input, one to a line, and saves all of its changes or none.

| Exit code | Meaning | Was the change saved? |
|-|-|-|
| 0 | Done | Yes |
| 1 | The offer to withdraw isn't live | No |
| 2 | A bad argument or batch line | No |
| 3 | A file can't be read or written, or is damaged | No |
| 4 | The disk failed just as the change was committed | Unknown, so `list` before you add again, as after a crash |
| 5 | The output was lost | Yes |

## How it works
`desk/pages` holds two B+ trees in checksummed pages of 4 KB. One has the offers by falling rate, and each of its branches records the exact point at which each child takes the lead (src/crossovers.stet). So `best` reads one page at each level, and a change repairs crossovers only as far up as the offer's subtree leads. The other tree finds an offer by its number. A change is saved in `desk/journal` before any page is overwritten (src/journal.stet). src/book.stet is the engine's interface.

A million offers take about 100 MB, and `best`, `add` or `withdraw` on them takes a few milliseconds. In a batch, a change takes about 15 µs for random offers and 100 µs if every offer wins somewhere. The slowest case found takes 1 ms: withdrawing the winner among offers that all tie at one tonnage. A batch is held in memory, at about 250 bytes for each offer added.

## What's proved
These hold for all amounts and tonnages, whenever the call returns.
- Comparing two offers is exact and can't overflow. The cheaper one wins, and at equal cost the earlier one.
- The crossover of two offers is exactly where one starts to beat the other.
- Among the offers of one leaf, the winner is one that no other beats. The leaf's stretches cover every tonnage once, and none of its offers beats a stretch's own anywhere in that stretch.
- A commit overwrites no page until its journal has been saved, and applying a journal removes it only after the pages are synced. A command or a batch commits at most once.

## What's only tested
- That the branches lead to the right leaf, and so that the whole book's winners and stretches are right and hidden offers come back. Deep trees are compared after each change with a model that tries every live offer, and test/large.py checks a large book with exact fractions.
- That a kill, a power cut or a failing disk at any step leaves the old book or the new one, and loses nothing that was confirmed.
- That commands which run at the same time act as if they took turns.
- Reading and printing numbers, and the bytes of a page.

## What's checked at run time
Each page and journal is checked against its checksum as it's read. A page that's intact but out of date, because a disk dropped a write that it had confirmed, is found only by `check`, which works out every crossover again from the offers.
