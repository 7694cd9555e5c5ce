import codec
import ./offer { Limits, Money }
import ./tonnage { Tonnage }

test "each kind of page reads back" (header: Header, offer: Offer, child: Child, at: PageNumber) {
  pages: List<Page> = [:header(header), :node(:leaf([offer])), :node(:branch([child])), :free(at)]
  for page in pages { expect Page.from_image(page.image(at), at) == page }
}

test "a full node of the largest numbers fits in a page" {
  most = Int.max_value()
  tons = Tonnage { numerator: most, denominator: most }
  has_limits = each(false, true)
  capacity = if has_limits { capacity_with_limits } else { Capacity {} }
  limits = if has_limits { Frozen.of(Limits { min: tons, max: tons }) } else { none }
  first = Offer { number: most, fixed: Money.units(most), rate: Money.units(most), limits }
  leads_from = Point { tons, is_just_above: true }
  leaf = Node.leaf(List.filled(capacity.leaf, first))
  branch = Node.branch(List.filled(capacity.branch, Child { first, page: 1 << 50, leads_from }))
  for node in [leaf, branch] { expect node.entry_count() == node.max_entries(Capacity {}) }
  expect Page.node(leaf).image(1).size <= page_size
  expect Page.node(branch).image(1).size <= page_size
}

test "a page that's changed, cut short, zeroed or misplaced is refused" {
  image = Page.node(:leaf([Offer { number: 1, fixed: 1000, rate: 30 }])).image(7)
  expect Page.from_image(image, 8) is none
  expect Page.from_image([0; page_size], 0) is none
  for at in 0..image.size {
    expect Page.from_image(image[..at], 7) is none
    for bit in 0..8 {
      var changed = copy image
      changed[at] ^= u8(1 << bit)
      expect Page.from_image(changed, 7) is none
    }
  }
}

test "a node without limits has the bytes that it had before offers could have them" {
  first = Offer { number: 1, fixed: 1000, rate: 30 }
  leaf = Page.node(:leaf([first]))
  branch = Page.node(:branch([Child { first, page: 3, leads_from: tonnage.zero }]))
  expect codec.hex(leaf.image(1)) == "cbc9f6021700c1ccffc11deba103e432766b0ce81ae09304011a809698"
  expect codec.hex(branch.image(1))
    == "1c6ce9062800c1ccffc1c28fa1034f1a2b7bc090820676478e620001000383e432766b0ce81ae09304011a809698"
}
