// Carries out a command's requests on a book, and collects their answers.
import io
import ./book { Book }
import ./envelope
import ./journal
import ./layout { Contents }
import ./offer { Offer }
import ./page_file
import ./pager
import ./rate_card { Band }
import ./requests { Request }
import ./stretches { Stretch }
import ./tonnage
import ./tree { Edit, Tree }
import ./wording { band_line, describe, offer_line, stretch_line }

table changes_book(request: Request) -> Bool {
  :add(_, _, _) or :withdraw(_)                       => true
  :best(_) or :stretches or :whole_stretches or :list => false
}

// The claims go by this, so that a slip in `changes_book` can't change them too.
spec fn is_query(request: Request) -> Bool {
  request is :best(_) | :stretches | :whole_stretches | :list
}

// Carries out the requests as one transaction. The answers are returned only once it's durable and
// the book is unlocked, so a slow reader of them holds nobody up.
pub fn run(
  folder: Path,
  requests: [Request],
  expected: ProofOnly<Contents?> = pager.unknown(),
) -> Text {
  spec are_all_queries = every request in requests { is_query(request) }
  proved require expected is not some(saved) or book.is_sound_book(saved.header, saved.layout)
  claim if succeeds and not are_all_queries { journal.commit returned _ }
  claim journal.commit.calls.size <= 1

  // A query never changes the book.
  claim if are_all_queries { journal.commit never called and journal.apply never called }

  // It has the book to itself from before its first read until its change is written.
  claim before journal.commit(_, _, _) { last io.File.lock(_, _, shared) returned _ and not shared }
  claim page_file.open.calls.size <= 1
  claim never uses io.File.unlock

  // Each request is answered in its turn, and nothing is saved unless all of them were.
  claim before answer(_, request, _) { requests.get(answer.calls.size) == request }
  claim before journal.commit(_, _, _) {
    answer.calls.size == requests.size and answer never failed
  }

  claim if succeeds { answer.calls.size == requests.size }

  // The result is their answers, with nothing added or dropped.
  claim before answer(_, _, so_far) {
    if answer.calls.size == 0 {
      so_far == ""
    } else {
      last answer(_, _, out) returned _ and out == so_far
    }
  }

  claim if succeeds and requests.is_empty() { result == "" }
  claim if succeeds and requests.size > 0 { last answer(_, _, out) returned _ and out == result }

  is_change = requests.any(changes_book)
  var opened = book.open(folder, if is_change { :change } else { :query }, expected), answers = ""
  for done, request in requests {
    invariant opened.is_sound() and answer.calls.size == done
    invariant done > 0 or answers == ""
    invariant done == 0 or (last answer(_, _, out) returned _ and out == answers)

    answer(edit opened, request, edit answers)
  }

  if is_change { opened.commit() }
  answers
}

fn answer(edit opened: Book, request: Request, edit out: Text) {
  spec was = (old opened).live()
  proved require opened.is_sound()
  claim if succeeds { opened.is_sound() }
  claim if is_query(request) { opened.has_only_read(old opened) }
  claim if succeeds and opened.is_as_expected() and request is :add(fixed, rate, limits) {
    any offer: Offer {
      offer.number == (old opened).next_number()
        and offer.fixed == fixed
        and offer.rate == rate
        and offer.limits == limits
        and Edit.insert(offer).is_made(was, opened.live())
        and out == old out + "added {describe(offer)}\n"
    }
  }

  claim if succeeds and opened.is_as_expected() and request is :withdraw(number) {
    any offer: Offer {
      offer.number == number
        and Edit.remove(offer).is_made(was, opened.live())
        and out == old out + "withdrew {describe(offer)}\n"
    }
  }

  claim if succeeds and opened.is_as_expected() and request is :best(tons) {
    if every offer: Offer { not was.has(offer) } {
      out == old out + "no offers\n"
    } else {
      (was.is_won_by(none, tonnage.at(tons)) and out == old out + "no offer takes that cargo\n")
        or any winner: Offer {
          was.is_won_by(winner, tonnage.at(tons))
            and out == old out + "{describe(winner)}, {winner.cost_text(tons)} in all\n"
        }
    }
  }

  claim if succeeds and opened.is_as_expected() and request is :stretches {
    any found: List<Stretch> {
      envelope.are_all_stretches_of(found, was)
        and out == old out + found.flat_map(stretch => stretch_line(stretch).bytes)
    }
  }

  claim if succeeds and opened.is_as_expected() and request is :whole_stretches {
    any card: List<Band> {
      rate_card.are_all_bands_of(card, was)
        and out == old out + card.flat_map(band => band_line(band).bytes)
    }
  }

  claim if succeeds and opened.is_as_expected() and request is :list {
    any offers: List<Offer> {
      Tree.by_number.lists(was, offers)
        and out == old out + offers.flat_map(offer => offer_line(offer).bytes)
    }
  }

  match request {
    :add(fixed, rate, limits) => wording.add_addition(edit out, opened.add(fixed, rate, limits))
    :withdraw(number) => wording.add_withdrawal(edit out, opened.withdraw(number))
    :best(tons) => match opened.winner(tons) {
      some(winner) => wording.add_winner(edit out, winner, tons)
      none => wording.add_no_winner(edit out, is_book_empty: opened.is_empty())
    }
    :stretches => wording.add_stretches(edit out, opened.stretches())
    :whole_stretches => wording.add_bands(edit out, rate_card.bands(opened.stretches()))
    :list => wording.add_offers(edit out, opened.offers())
  }
}
