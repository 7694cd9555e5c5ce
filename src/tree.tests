import random
import system { FakeDisk }
import ./book
import ./model { Fleet }
import ./offer { Limits, Money }
import ./page { Capacity }
import ./samples { tiny }

with Fs, Disk, FileInfo, FileControl = FakeDisk.new()

test "a tree keeps its offers in order as it grows deep and shrinks to nothing" {
  tree = each(Tree.by_rate, Tree.by_number, Tree.by_min(1), Tree.limited_by_number(2))
  fleet: Fleet = if tree is :by_rate | :by_number { :unlimited } else { :narrow }
  var rng = random.new(each(1, 2, 3))
  book.create("book", tiny)
  var pages = pager.open("book", :change), live = List<Offer>()
  var offers = List.filled_by(100, i => {
    Offer { number: i + 1, fixed: 5, rate: Money(rng.below(20)), limits: fleet.limits(edit rng) }
  })

  for is_growing in [true, false] {
    rng.shuffle(edit offers)
    for offer in offers {
      tree.apply(edit pages, if is_growing { :insert(offer) } else { :remove(offer) })
      if is_growing { live.push(offer) } else { live.retain(other => other != offer) }

      live.sort_by(other => other.number)
      if tree is :by_rate { live.sort_by(other => -other.rate) }
      if tree is :by_min(_) { live.sort_by(other => other.limits?.min?.numerator else 0) }
      expect tree.offers(edit pages) == live
      expect tree.find(edit pages, offer) == live.first_where(other => other == offer)
    }
  }

  expect pages.node(tree.root()).value == :leaf([])
}

test "removing an offer that the tree lacks is reported" {
  book.create("book", Capacity {})
  var pages = pager.open("book", :change)
  Tree.by_rate.apply(edit pages, :insert(Offer { number: 2, fixed: 5, rate: 1 }))
  expect Tree.by_rate.apply(edit pages, :remove(Offer {
    number: 1,
    fixed: 5,
    rate: 1,
  })) fails Damaged { page: 1, flaw: :different_offers }
}

test "a leaf whose sibling is a branch is reported, and not joined to it" {
  offers = List.filled_by(3, at => Offer { number: at + 1, fixed: 5, rate: 1 })
  children = [
    Child { first: offers[0], page: 3, leads_from: none },
    Child { first: offers[2], page: 1, leads_from: none },
  ]
  pager.create("book", tiny, [
    :branch([children[1], children[1]]),
    :branch(children),
    :leaf(offers[..2]),
  ])
  var pages = pager.open("book", :change)
  expect Tree.by_number.apply(edit pages, :remove(offers[0])) fails Mismatch {}
}

test "an offer with limits is never put among offers without them, or the other way round" {
  book.create("book", Capacity {})
  var pages = pager.open("book", :change)
  limits = [none, some(Frozen.of(Limits {}))]
  first = each(0, 1)
  Tree.by_number.apply(edit pages, :insert(Offer {
    number: 1,
    fixed: 5,
    rate: 1,
    limits: limits[first],
  }))

  other = Offer { number: 2, fixed: 5, rate: 1, limits: limits[1 - first] }
  expect Tree.by_number.apply(edit pages, :insert(other)) fails Mismatch {}
}
