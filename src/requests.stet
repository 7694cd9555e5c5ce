// What a user can ask of a book, and the words of each answer.
import ./book { Book }
import ./journal
import ./offer { Amount, Money, Offer, OfferNumber }
import ./tonnage { Tonnage }

pub type Request =
  | add(fixed: Amount, rate: Amount)
  | withdraw(OfferNumber)
  | best(Tonnage)
  | stretches
  | list

table changes_book(request: Request) -> Bool {
  :add(_, _) or :withdraw(_)      => true
  :best(_) or :stretches or :list => false
}

pub data BadLine { number: Int }

pub BadLine is Shown {
  fn text(self) -> LogLine {
    "line {@number} isn't a valid add FIXED RATE, withdraw OFFER, best TONS, stretches or list"
  }
}

// Reads one request from each line that isn't blank.
pub fn parse_batch(batch: [u8]) -> List<Request> {
  var requests = List<Request>(), number = 0
  for line in batch.split('\n') {
    number += 1
    text = line.utf8() else fail BadLine { number }
    if text.is_blank() { continue }
    request = parse(text.words().list()) else fail BadLine { number }
    requests.push(request)
  }

  requests
}

fn parse(words: [Str]) -> Request? {
  match words {
    ["add", fixed, rate] => :add(try parse_amount(fixed), try parse_amount(rate))
    ["withdraw", number] => :withdraw(try OfferNumber.of(try number.to_int()))
    ["best", tons] => :best(try Tonnage.read(tons))
    ["stretches"] => :stretches
    ["list"] => :list
    else => none
  }
}

fn parse_amount(text: Str) -> Amount? { Amount.of(try Money.read(text)) }

// Carries out the requests as one transaction. The answers are returned only once it's durable and
// the book is unlocked, so a slow reader of them holds nobody up.
pub fn run(folder: Path, requests: [Request]) -> Text {
  claim if succeeds and requests.any(changes_book) { journal.commit returned _ }
  claim journal.commit.calls.size <= 1

  is_change = requests.any(changes_book)
  var opened = book.open(folder, if is_change { :change } else { :query }), answers = ""
  for request in requests {
    invariant opened.is_sound()

    answer(edit opened, request, edit answers)
  }

  if is_change { opened.commit() }
  answers
}

fn answer(edit opened: Book, request: Request, edit out: Text) {
  proved require opened.is_sound()
  claim if succeeds { opened.is_sound() }

  match request {
    :add(fixed, rate) => out.add("added {describe(opened.add(fixed, rate))}\n")
    :withdraw(number) => out.add("withdrew {describe(opened.withdraw(number))}\n")
    :best(tons) => if opened.winner(tons) is some(winner) {
      out.add("{describe(winner)}, {winner.cost_text(tons)} in all\n")
    } else {
      out.add("no offers\n")
    }
    :stretches => for stretch in opened.stretches() {
      out.add("{stretch.span} {describe(stretch.winner)}\n")
    }
    :list => for offer in opened.offers() { out.add("{describe(offer)}\n") }
  }
}

fn describe(offer: Offer) -> Text {
  "offer {offer.number}: {amount_text(offer.fixed)} + {amount_text(offer.rate)} per ton"
}

fn amount_text(amount: Amount) -> Text { offer.money_text(amount.units) }
