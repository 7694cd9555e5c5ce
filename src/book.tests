import io
import random
import system { FakeDisk }
import ./forgery { forge, leaf, with_one_stale_page }
import ./model { Fleet, Market }
import ./offer { Money }
import ./page { Damaged, Mismatch, page_size }
import ./samples { numbered, tiny, whole_tons }

with Fs, Disk, FileInfo, FileControl = FakeDisk.new()

fn Book.expect_to_hold(edit self, live: [Offer]) {
  expect @offers() == live
  expect @stretches().map(stretch => ("{stretch.span}", stretch.winner)) == model.stretches(live)
  expect @is_empty() == live.is_empty()
  for tons in model.ties(live) { expect @winner(tons) == model.winner(live, tons) }
}

fn grow_and_empty(market: Market, fleet: Fleet, capacity: Capacity, seed: u64) {
  create("book", capacity)
  var live = List<Offer>(), rng = random.new(seed), added = 0
  for adds_in_ten in [9, 9, 9, 9, 5, 5, 2, 1, 0, 0, 0, 7] {
    var book = open("book", :change)
    for _ in 0..20 {
      if rng.below(10) < adds_in_ten {
        added += 1
        offer = Offer { ..market.offer(edit rng, added), limits: fleet.limits(edit rng) }
        expect book.add(offer.fixed, offer.rate, offer.limits) == offer
        live.push(offer)
      } else if not live.is_empty() {
        offer = live.remove(rng.below(live.size))
        expect book.withdraw(offer.number) == offer
      }

      book.expect_to_hold(live)
    }

    book.commit()
    summary = check("book")
    winners = Set.of(model.stretches(live).filter_map(((_, winner)) => winner?.number))
    expect summary.offers == live.size and summary.winners == winners.size
  }
}

test "a deep book agrees with the model, as it grows and empties over many transactions" {
  grow_and_empty(
    each(Market.all),
    :unlimited,
    each(tiny, Capacity { leaf: 5, branch: 7 }),
    each(1, 2),
  )
}

test "a deep book of offers with limits agrees with the model too" {
  set_time_limit(120s)
  grow_and_empty(each(Market.all), each(Fleet.mixed, Fleet.narrow), tiny, 1)
}

type Few = Int where 0 <= it <= 12

type Step =
  | add(fixed: u8, rate: Few)
  | add_limited(fixed: u8, rate: Few, min: Few, range: Few?)
  | withdraw(Few)
  | commit
  | abandon

test "any steps give what the model gives" (steps: List<Step>) {
  create("book", tiny)
  var book = open("book", :change), live = List<Offer>(), added = 0, saved = (List<Offer>(), 0)
  for step in steps {
    match step {
      :add(fixed, rate) => {
        added += 1
        live.push(Offer { number: added, fixed: Money(fixed), rate: Money(rate) })
        expect book.add(Money(fixed), Money(rate)) == live.last()
      }
      :add_limited(fixed, rate, min, range) => {
        added += 1
        max = range.map(more => whole_tons(min + more))
        limits = Frozen.of(Limits { min: whole_tons(min), max })
        live.push(Offer { number: added, fixed: Money(fixed), rate: Money(rate), limits })
        expect book.add(Money(fixed), Money(rate), limits) == live.last()
      }
      :withdraw(skipped) => {
        number = 1 + skipped
        if live.find_where(offer => offer.number == number) is some(at) {
          expect book.withdraw(number) == live.remove(at)
        } else {
          expect book.withdraw(number) fails NoSuchOffer { .. }
        }
      }
      :commit => {
        book.commit()
        book = open("book", :change)
        saved = (live, added)
      }
      :abandon => {
        _ = take book
        book = open("book", :change)
        (live, added) = saved
      }
    }

    book.expect_to_hold(live)
  }
}

test "a query reads one page at each level, and a hidden offer changes only its leaves" {
  create("book")
  var book = open("book", :change)
  for step in 0..10_000 { _ = book.add(Money(step * step), Money(10_000 - step)) }
  book.commit()

  book = open("book", :change)
  (reads, writes) = (Disk.read_at.calls.size, Disk.write_at.calls.size)
  expect book.winner(whole_tons(5000))?.number == 2501
  expect Disk.read_at.calls.size - reads == 3

  _ = book.add(1_000_000_000, 7500)
  book.commit()
  expect Disk.write_at.calls.size - writes == 4  // The journal, the header and two leaves.
}

test "best skips the leaves whose mins are too large, and a batch reads the others just twice" {
  create("book")
  var book = open("book", :change)
  for step in 1..=2800 {
    _ = book.add(Money(3000 - step), 1, Limits { min: whole_tons(step) }.without_zero_min())
  }

  book.commit()

  book = open("book", :query)
  reads = List.filled_by(3, _ => {
    before = Disk.read_at.calls.size
    expect book.winner(whole_tons(280))?.number == 280
    Disk.read_at.calls.size - before
  })

  expect reads == [13, 10, 0]  // Two roots, a branch and ten leaves.
}

// Two versions of a book's file, between which most of its pages were changed, freed or used again.
fn versions(market: Market, fleet: Fleet, edit rng: random.Rng) -> (List<u8>, List<u8>) {
  create("book", tiny)
  var book = open("book", :change), files = List<List<u8>>(), live = List<OfferNumber>()
  for (withdrawn, added) in [(0, 40), (25, 20)] {
    for _ in 0..withdrawn { _ = book.withdraw(live.remove(rng.below(live.size))) }
    for _ in 0..added {
      offer = market.offer(edit rng, 1)
      live.push(book.add(offer.fixed, offer.rate, fleet.limits(edit rng)).number)
    }

    book.commit()
    files.push(Fs.files["book/pages"])
    book = open("book", :change)
  }

  (files[0], files[1])
}

fn works_or_reports_damage(work: fn(edit Book) fails Damaged | Mismatch | TooDeep | io.Error) {
  before = copy Fs.files["book/pages"]
  var book = open("book", :change)
  work(edit book) catch Damaged(_) | Mismatch(_) | TooDeep(_) { return }
  book.commit()
  Fs.files["book/pages"] = before
}

// None may panic, list an offer twice or give two winners for one tonnage.
fn try_every_request(market: Market, fleet: Fleet, edit rng: random.Rng) {
  works_or_reports_damage((edit book) => {
    found = book.offers()
    for at in 1..found.size { expect found[at - 1].number < found[at].number }
  })

  works_or_reports_damage((edit book) => {
    spans = book.stretches().map(stretch => stretch.span)
    for at in 1..spans.size {
      expect spans[at - 1].end is some(end) and not spans[at].start.is_before(end)
    }
  })

  works_or_reports_damage((edit book) => for tons in 0..45 { _ = book.winner(whole_tons(tons)) })

  for _ in 0..3 {
    works_or_reports_damage(
      (edit book) => for _ in 0..30 {
        offer = market.offer(edit rng, 1)
        _ = book.add(offer.fixed, offer.rate, fleet.limits(edit rng))
      }
    )

    var numbers = List.filled_by(60, at => OfferNumber(at + 1))
    rng.shuffle(edit numbers)
    works_or_reports_damage(
      (edit book) => for number in numbers {
        _ = book.withdraw(number) catch NoSuchOffer(_) { continue }
      }
    )
  }
}

fn try_each_stale_page(market: Market, fleet: Fleet, seed: u64) {
  var rng = random.new(seed)
  (before, after) = versions(market, fleet, edit rng)
  for stale in with_one_stale_page(before, after) {
    Fs.files["book/pages"] = stale
    expect check("book") fails Damaged { .. }
    try_every_request(market, fleet, edit rng)
  }
}

test "a page that's out of date fails the check, and never causes a panic" {
  set_time_limit(120s)
  try_each_stale_page(each(Market.all), :unlimited, each(1, 2))
}

test "a page that's out of date among offers with limits fails the check too, with no panic" {
  set_time_limit(120s)
  try_each_stale_page(:curved, each(Fleet.mixed, Fleet.narrow), each(1, 2))
}

fn branch_to(below: PageNumber, leads_from: [tonnage.Natural]) -> Page {
  :node(:branch(leads_from.map(numerator => page.Child {
    first: numbered(1),
    page: below,
    leads_from: tonnage.at(whole_tons(numerator)),
  })))
}

test "a branch with no children, or only one, is reported" {
  root = branch_to(3, List.filled(each(0, 1), 0))
  forge("book", [root, root, leaf([1])])
  var book = open("book", :change)
  expect book.withdraw(1) fails Damaged { page: 2, flaw: :unbalanced }
}

test "a header that has given out every number is reported" {
  forge("book", [leaf([]), leaf([])], next_offer: Int.max_value())
  var book = open("book", :change)
  expect book.add(1, 1) fails Damaged { page: 0, flaw: :wrong_count }
}

// Each level multiplies the work, so a few more would take for ever.
test "branches that lead to one page many times over are reported" {
  chain = List.filled_by(6, at => branch_to(at + 3, [0, 5, 0, 5]))
  forge("book", [chain[0]] + chain + [leaf([1])])
  var book = open("book", :query)
  if each(false, true) {
    expect book.offers() fails Mismatch {}
  } else {
    expect book.stretches() fails Mismatch {}
  }
}

test "the check doesn't follow branches deeper than a book can be" {
  forge("book", List.filled_by(100, at => branch_to(at + 2, [0, 5])))
  expect check("book") fails TooDeep { .. }
  expect Disk.read_at.calls.size <= 1 + page.max_height
}

// Cuts a node short, or repeats its entries.
fn resized(node: page.Node, count: Size) -> page.Node {
  match node {
    :leaf(offers) => :leaf(List.filled_by(count, at => offers[at % offers.size]))
    :branch(children) => :branch(List.filled_by(count, at => children[at % children.size]))
  }
}

test "a page with any count of entries, or a header at its limits, never causes a panic" {
  set_time_limit(120s)
  var rng = random.new(1)
  count = each(0, 1, 2, 4, 5, 60)
  fleet = each(Fleet.unlimited, Fleet.mixed)
  (_, sound) = versions(:curved, fleet, edit rng)
  for start in 0..sound.size by page_size {
    number = PageNumber(start / page_size)
    forged: Page = match try Page.from_image(sound[start..], number) {
      :node(node) => :node(resized(node, count))
      :free(_) => :free(PageNumber(count))
      :header(header) =>
        :header(Header { ..header, page_count: 1 << 50, next_offer: Int.max_value() - count })
    }

    image = forged.image(number)
    Fs.files["book/pages"] = concat([sound[..start], image, sound[start + image.size..]])
    _ = check("book") catch _ {}
    try_every_request(:curved, fleet, edit rng)
  }
}

test "offers with limits are kept, listed and withdrawn like any other" {
  create("book", each(tiny, Capacity {}))
  var live = List<Offer>(), rng = random.new(1), added = 0
  for (withdrawn, adds) in [(0, 1), (0, 200), (150, 50), (101, 0), (0, 3)] {
    var book = open("book", :change)
    for _ in 0..withdrawn {
      offer = live.remove(rng.below(live.size))
      expect book.withdraw(offer.number) == offer
      expect book.withdraw(offer.number) fails NoSuchOffer { .. }
    }

    for _ in 0..adds {
      added += 1
      offer = Offer {
        ..Market.scattered.offer(edit rng, added),
        limits: Fleet.mixed.limits(edit rng),
      }

      expect book.add(offer.fixed, offer.rate, offer.limits) == offer
      live.push(offer)
    }

    expect book.offers() == live
    book.commit()
    expect check("book").offers == live.size
  }
}

test "branches of offers with limits that lead to one page many times over are reported" {
  ship = Offer { ..numbered(1), limits: Frozen.of(Limits { max: whole_tons(9) }) }
  chain = List.filled_by(20, at => {
    Page.node(:branch(List.filled(4, page.Child { first: ship, page: at + 4, leads_from: none })))
  })

  pages = [leaf([]), leaf([])] + chain + [Page.node(:leaf([ship]))]
  forge("book", pages, limited: Roots { by_min: 3, by_number: 3 })

  var book = open("book", :query)
  expect book.winner(whole_tons(5)) fails Mismatch {}
  expect book.stretches() fails Mismatch {}
  expect book.offers() fails Mismatch {}
}

test "a batch of best stops reading pages, even if they're more than the cache starts with" {
  create("book", tiny)
  var ships = open("book", :change)
  for step in 0..9000 {
    _ = ships.add(Money(step), 1, offer.Limits { max: whole_tons(9) }.without_zero_min())
  }

  ships.commit()

  var book = open("book", :query)
  for _ in 0..2 { _ = book.winner(whole_tons(5)) }
  reads = Disk.read_at.calls.size
  expect book.winner(whole_tons(5))?.number == 1
  expect Disk.read_at.calls.size == reads
}
