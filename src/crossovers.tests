import random
import system { FakeDisk }
import ./book
import ./model { Market }
import ./page { Capacity }
import ./tonnage { Tonnage }
import ./tree { Tree }

with Fs, Disk, FileInfo, FileControl = FakeDisk.new()

fn expect_winners(edit pages: Pager, live: [Offer]) {
  root = pages.node(Tree.by_rate.root())
  for half_tons in 0..90 {
    tons = Tonnage { numerator: half_tons, denominator: 2 }
    expect winner(edit pages, root.value, tonnage.at(tons)) == model.winner(live, tons)
  }
}

test "each hidden offer takes over in its turn, as the winners are withdrawn" {
  market = each(Market.all)
  cargo = Tonnage { numerator: each(0, 7, 1000), denominator: 1 }
  book.create("book", Capacity { leaf: 4, branch: each(4, 9) })
  var pages = pager.open("book", :change), live = List<Offer>(), rng = random.new(1)

  for number in 1..=80 {
    offer = market.offer(edit rng, number)
    Tree.by_rate.apply(edit pages, :insert(offer))
    live.push(offer)
    expect_winners(edit pages, live)
  }

  while model.winner(live, cargo) is some(best) {
    Tree.by_rate.apply(edit pages, :remove(best))
    live.retain(offer => offer != best)
    expect_winners(edit pages, live)
  }
}
