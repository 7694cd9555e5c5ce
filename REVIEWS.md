# Reviews

## 2027-01-08, at c2f308c
Two bugs were found. No answer was wrong on a book that was intact and stayed in its place.

### Bug 1: replacing a book while a command is using it loses a confirmed change, or damages the new book
Here a backup is restored under the lock that README.md gives for copying, while an `add` waits for its turn.

    offers desk init; offers desk add 1000 30; cp -a desk backup
    flock desk/pages sh -c 'sleep 1; mv desk old; cp -a backup desk' &
    sleep 0.3; offers desk add 5 5; wait
    offers desk list; offers desk best 100; offers desk add 7 7

- **Right answer:** either the `add` is made in the book that's now `desk`, or it fails and changes nothing. Exit code 0 means that it was saved, and a confirmed offer has to compete (NOTES.md, rules 1 and 4).
- **What it did:** it printed `added offer 2: 5 + 5 per ton`, with exit code 0 and no warning. But the offer went into `old`. `list` has only offer 1, `best 100` quotes 4000 in place of 505, and the next `add` is also called offer 2. `check` says `ok`. It happened every time.
- It needs no `flock`: `mv desk old; offers desk init` during a long batch has the same effect.

If the old book is removed, the restored one is damaged instead. Start with no `desk` or `backup`.

    offers desk init; seq 200 | awk '{print "add", $1*$1, 201-$1}' | offers desk batch
    cp -a desk backup; offers desk withdraw 200; offers desk add 0 0
    flock desk/pages sh -c 'sleep 1; rm -r desk; cp -a backup desk' &
    sleep 0.3; offers desk add 5 300; wait
    offers desk list; offers desk best 1000; offers desk check

- **Right answer:** `desk` has the backup's 200 offers, with the new one if the `add` succeeded, and passes `check`.
- **What it did:** the `add` exited with 0, and warned that `the change is saved, but stays in the journal`. `desk` is then a mixture of the two books. `list` has `offer 201: 0 + 0 per ton` and no offer 200, yet `best 1000` names `offer 200: 40000 + 1 per ton, 41000 in all`, with exit code 0. `check` exits with 3, and still does after the next change.
- In the first script, if the backup has a journal, even a waiting `withdraw 999` that exits with 1 does harm. The restored book's journal is gone, and with it a confirmed offer. `best` then names a dearer one, and `check` exits with 3.

### Bug 2 (minor): a new query can go ahead of a change that's already waiting
    offers desk init; seq 100000 | awk '{print "add", $1*$1, 100001-$1}' > big
    offers desk batch < big > /dev/null &    # has the book for about 2 s
    sleep 0.3; offers desk best 5 &
    sleep 0.3; offers desk add 0 0 &
    sleep 0.3; offers desk best 5; wait

- **Right answer:** the last `best` names offer 100001, since NOTES.md says "New queries wait behind a change that's waiting". It does name it if the first `best` is left out.
- **What it did:** it printed `offer 2: 4 + 99999 per ton, 499999 in all`, three times out of three. The `add` was made afterwards, so nothing was lost.

### For the owner to decide
Each of these was tried. README.md or NOTES.md already allows it, or says nothing against it.
- **An out-of-date page gives a wrong quote with exit code 0.** With page 1 put back from before a withdrawal, `best` named the withdrawn offer. Only `check` noticed.
- **A batch that's cut between two lines is saved.** `withdraw 1`, `add 900 30`, cut after the first line, left the book without either offer, with exit code 0. Should a batch have a closing line?
- **Nothing says how to restore a backup.** If `desk` has a journal, `cp -a backup/. desk/` leaves it there, and it's laid over the backup without warning. `best` then named an offer that the backup never had, and `check` said `ok`.
- **The rate card doesn't show what wins between two whole tons.** With an offer of `1 1 --min 10.25 --max 10.75`, it says `0 tons and up` for a dearer one, though `best 10.5` names the first.
- **Trailing zeros can get a tonnage refused.** `--max 5000.000000000000000000`, as a database might export it, exits with 2 and "must be a number of tons". An amount may have such zeros.
- **Offers that all tie at one tonnage are slow to add,** as well as to withdraw. A batch of 100,000 took 56 s, against 2 s or less for six other shapes, and other commands wait for it.

### What else was tried
- 1,000 random books of up to several thousand offers, each changed six times, against exact fractions in Python: `add`, `withdraw`, `list`, `best`, `stretches`, `stretches --whole` and the count of winners in `check`. They had ties, gaps, single tonnages and numbers up to 2^63 - 1. All agreed.
- Odd amounts, tonnages and flags, CR LF, a byte-order mark, closed and full streams, a book piped into itself, links, and one book inside another.
- 600 files that were cut short, had a bit flipped or had a page in the wrong place. Each query gave the right answer or exited with 3, as it did with a journal that was cut short.
- 200 kills during a batch, 60 of which left a journal, and a limit on a file's size. Each left the old book or the new one. Eight `init`s at once made one book, and eight writers at once lost nothing.
- 100,000 offers in seven shapes. Every query took under half a second.
- Not tried: real power cuts, and books from older builds.

## 2027-01-08, a second review, at 4493d48
This one looked where the first didn't. It found one more bug, which is about speed, and no wrong answer or lost change. The code hasn't changed, so bugs 1 and 2 are still open.

### Bug 3 (minor): a tenth more offers with limits makes a batch of `best` nearly ten times slower
    ships() { seq $1 $2 | awk '{print "add", $1*7919%100000, 10+$1*31%80, "--max", 1000+$1*13%50000}'; }
    seq 10000 | sed 's/^/best /' > cargoes
    offers desk init; ships 1 100000 | offers desk batch > /dev/null
    time offers desk batch < cargoes > /dev/null
    ships 100001 110000 | offers desk batch > /dev/null
    time offers desk batch < cargoes > /dev/null

- **Right answer:** the second batch takes about a tenth longer than the first. README.md says that `best` takes 5 ms in a batch on 100,000 such offers, "and that grows in step with their number".
- **What it did:** the first took 21 s and the second 197 s, which is 20 ms for each cargo. Any change has to wait all that time. `stretches` finds the winner for every cargo in that book in 0.04 s.
- With random offers that have both limits, the jump came later: 3.5 ms for each cargo at 150,000 offers, and 38 ms at 200,000.

### For the owner to decide
Each of these was tried. README.md or NOTES.md already allows it, or says nothing against it.
- **Checking a book while copying it can hang the whole desk.** `flock -s desk/pages sh -c 'sleep 1; offers desk check && cp -a desk backup'` works alone. If an `add` arrives in that second, the `add` waits for the copy, and `check` waits behind the `add`. They and a later query all hung until `check` was killed, 20 s later. Should README.md say to run `check` on the copy?
- **A waiting change that's suspended keeps queries out,** even once the book is free. With a waiting `add` stopped by a signal, as by Ctrl-Z, `best` gave no answer.
- **The journal doesn't have the permissions of `pages`.** With `pages` at mode 600, a kill left a journal at 644, with pages of offers in it. With `pages` at 664 and a umask of 077, it left one at 600, which a colleague's commands would have to read. No second user was tried.
- **Offers with no fixed charge are among the slow ones,** since they all tie at zero tons. Adding 100,000 with falling rates took 40 s, and withdrawing them 33 s.
- **An amount may have an exponent, but a tonnage may not.** `add 1e3 1` adds an offer of 1000, and `best 1e3` exits with 2. No page mentions this.

### What else was tried
- 120 books from three older builds (cd4608f, 0ba6922 and d123803), 60 or more with a journal. This program gave the same answers, before and after a change. The two builds from before limits refused a book that it had changed, and did it no harm.
- 2,744 runs of `add`, `withdraw`, `batch`, `list` and `check`, with an error or a signal injected at each system call on a file. Each left the old book or the new one, as its exit code said, and no stray file after the next change. Only a made-up failure of `fcntl` caused a panic, and it changed nothing.
- 1,200 imitation power cuts, in which the journal was saved and each changed sector was old, new or garbage. Each was read as the new book, and repaired to exactly its bytes.
- Changes as well as queries on 9,000 damaged books: cut short, with a zeroed page, with pages out of date, or altered under a good checksum. None panicked or hung, and no refused change altered the file. With the first two kinds, each answer was right or the exit code was 3.
- 12,000 odd amounts, against exact fractions. None was misread or rounded.
- Input that's non-blocking, reset or hung up, too few open files, and 27 odd paths for a book. A `pages` that's a link to another folder is refused.
- Up to four writers without a pause, with a reader among them. No command took over 0.4 s.
- Ten more shapes of 100,000 offers, added and all withdrawn, and one book of 3,000,000. Each passed `check`.
- Not tried: real power cuts, network disks, and several users.
