// offers BOOK COMMAND
import cli
import io
import ./batch
import ./book
import ./journal
import ./offer { OfferNumber }
import ./page
import ./page_file
import ./requests
import ./transaction

// Keeps a book of offers in the folder BOOK, and finds the cheapest one for any cargo.
data Arguments { book: cli.File, command: Command }

Arguments is cli.Cli { book as "BOOK", command as "COMMAND" }

// Amounts and tonnages are left as text, so that they're read and refused just as in a batch.
type Command =
  | init  // create an empty book
  // add an offer of a fixed charge plus a price per ton, with any --min TONS and --max TONS
  | add(fixed: Text, rate: Text, LimitOptions)
  | withdraw(offer: OfferNumber)  // withdraw the offer with this number
  | best(tons: Text)              // name the winner for a cargo, such as 1200, 12.5 or 2500/3
  | stretches(Rounding)           // list who wins where, in whole tons with --whole
  | list                          // list every live offer, hidden or not
  | batch                         // run commands from standard input, all or none
  | check                         // verify every page and every crossover point

data LimitOptions {
  min: Text?,  // the least cargo that the offer takes
  max: Text?,  // the greatest cargo that the offer takes
}

LimitOptions is cli.Cli { min as "--min TONS", max as "--max TONS" }

data Rounding {
  is_whole: Bool,  // list just the whole tons that each offer wins
}

Rounding is cli.Cli { is_whole as "--whole" }

table Exit      | code: u8 {
  no_such_offer | 1
  bad_input     | 2
  bad_storage   | 3
  in_doubt      | 4
  lost_output   | 5
}

fn run(folder: Path, command: Command) -> Text {
  // A batch goes to the book only if all of its input was accepted, and just as it was read.
  claim before transaction.run(_, asked, _) {
    command is not :batch
      or any io.read_stdin(_) returned input { batch.parse(input) returned asked }
  }

  match command {
    :init => {
      book.create(folder)
      ""
    }
    :add(fixed, rate, LimitOptions { min, max }) =>
      transaction.run(folder, [requests.addition(fixed, rate, min, max)])
    :withdraw(number) => transaction.run(folder, [:withdraw(number)])
    :best(tons) => transaction.run(folder, [requests.best(tons)])
    :stretches(Rounding { is_whole }) =>
      transaction.run(folder, [if is_whole { :whole_stretches } else { :stretches }])
    :list => transaction.run(folder, [:list])
    :batch => {
      // The input may come from a query of this book, or follow its `init`, so all of it is read
      // before the book is opened. It's still meant for the book that was there at the start.
      bookmark = book.bookmark(folder)
      asked = batch.parse(io.read_stdin())
      bookmark.check_in_place()
      transaction.run(folder, asked)
    }
    :check => {
      found = book.check(folder)
      offers = "{found.offers.with_noun("offer", "offers")} ({found.winners.with_commas()} winning)"
      "ok: {offers} in {found.pages.with_commas()} pages ({found.free_pages.with_commas()} free)\n"
    }
  }
}

fn main() -> u8 {
  // It prints the command's answers and nothing else, and only once the command has finished.
  claim if result == 0 and run called {
    any run returned answers { io.printed() == answers }
  }

  claim before io.with_stdout(_) { run returned _ }

  arguments = cli.read<Arguments>("offers", reject_repeats: true) catch e { return cli.report(e) }

  // `reject_repeats` lets a flag through, and as a List its help would say that it can be repeated.
  if Env.args().count(word => word == "--whole") > 1 {
    return cli.report(cli.invalid("offers", "--whole was given twice"))
  }

  answers = run(arguments.book.path(), arguments.command) catch e {
    exit: Exit = match e {
      requests.Mistake(mistake) => return cli.report(cli.invalid("offers", "{mistake}"))
      book.NoSuchOffer(_) => :no_such_offer
      batch.BadLine(_) | batch.CutOff(_) => :bad_input
      io.Error(_) | page.Damaged(_) | page.Mismatch(_) | journal.DamagedJournal(_) => :bad_storage
      page_file.Replaced(_) => :bad_storage
      TooDeep(_) => return io.report(Exit.bad_storage.code, "offers: {page.Mismatch {}}")
      journal.InDoubt(_) => :in_doubt
    }

    return io.report(exit.code, "offers: {e}")
  }

  io.with_stdout(print => print(answers)) catch e {
    return io.report(Exit.lost_output.code, "offers: the work is done, but output was lost: {e}")
  }

  0
}
