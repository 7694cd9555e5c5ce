import system { FakeDisk }
import ./offer { Limits, Offer }
import ./samples { numbered }

with Fs, Disk, FileInfo, FileControl = FakeDisk.new()

fn leaf(number: OfferNumber) -> Node { :leaf([numbered(number)]) }

fn transact<E>(work: fn(edit Pager) fails E) {
  var pager = open("book", :change)
  work(edit pager)
  pager.commit()
}

test "a transaction sees its own changes, and others see them only after its commit" {
  create("book", Capacity {}, [leaf(1)])
  var dropped = open("book", :change)
  dropped.write(1, leaf(2))
  expect dropped.node(1).value == leaf(2) and dropped.take_offer_number() == 1
  _ = take dropped

  transact((edit pager) => {
    expect pager.node(1).value == leaf(1) and pager.take_offer_number() == 1
    pager.write(1, leaf(3))
  })

  transact((edit pager) => {
    expect pager.node(1).value == leaf(3) and pager.take_offer_number() == 2
  })
}

test "freed pages are used again before the file grows" {
  create("book", Capacity {}, [leaf(1), leaf(2), leaf(3)])
  transact((edit pager) => {
    for page in 1..=3 { pager.free(page) }
    expect pager.allocate(leaf(4)) == 3
  })

  transact((edit pager) => {
    expect pager.node(2) fails Damaged { page: 2, flaw: :wrong_kind }
    expect [5, 6, 7].map(number => pager.allocate(leaf(number))) == [2, 1, 4]
  })
}

test "a free page that's out of date doesn't get a page used twice" {
  header = Header { capacity: Capacity {}, page_count: 3, first_free: 1, next_offer: 1 }
  page_file.create("book", [:header(header), :free(2), :free(1)])
  var pager = open("book", :change)
  expect [1, 2].map(number => pager.allocate(leaf(number))) == [1, 2]
  expect pager.allocate(leaf(3)) fails Damaged { page: 1, flaw: :used_twice }
}

test "a node that has offers both with limits and without is reported" {
  plain = numbered(1)
  var offers = [plain, Offer { ..plain, number: 2, limits: Frozen.of(Limits {}) }]
  if each(false, true) { offers.reverse() }
  children = offers.map(first => Child { first, page: 1, leads_from: none })
  create("book", Capacity {}, [:leaf(copy offers[..]), :branch(children)])
  var pager = open("book", :query)
  for page in 1..=2 { expect pager.node(page) fails Damaged { flaw: :mixed, .. } }
}

type SmallPage = Int where 1 <= it <= 12
type CacheSize = Int where 1 <= it <= 8

// So a book's size brings no sudden slowdown, whichever requests a batch repeats.
test "a transaction makes at most two reads for each page that it uses" (
  pages: List<SmallPage>,
  have_limits: [Bool; 12],
  cache_size: CacheSize,
) {
  create("book", Capacity {}, have_limits.map(has_limits => {
    limits = if has_limits { some(Frozen.of(Limits {})) } else { none }
    Node.leaf([Offer { ..numbered(1), limits }])
  }))

  var pager = open("book", :query)
  pager.cache = NodeCache.new(cache_size)
  reads = Disk.read_at.calls.size
  for _ in 0..5 {
    for page in pages { _ = pager.node(page) }
  }

  expect Disk.read_at.calls.size - reads <= 2 * Set.of(pages).size
}
