import ./offer { Money }
import ./tonnage { Tonnage }

test "each kind of page reads back" (header: Header, offer: Offer, child: Child, at: PageNumber) {
  pages: List<Page> = [:header(header), :node(:leaf([offer])), :node(:branch([child])), :free(at)]
  for page in pages { expect Page.from_image(page.image(at), at) == page }
}

test "a full node of the largest numbers fits in a page" {
  most = Int.max_value()
  first = Offer { number: most, fixed: Money.units(most), rate: Money.units(most) }
  leads_from = Point { tons: Tonnage { numerator: most, denominator: most }, is_just_above: true }
  leaf = Node.leaf(List.filled(Capacity {}.leaf, first))
  branch = Node.branch(List.filled(Capacity {}.branch, Child { first, page: 1 << 50, leads_from }))
  expect Page.node(leaf).image(1).size <= page_size
  expect Page.node(branch).image(1).size <= page_size
}

test "a page that's changed, cut short, zeroed or misplaced is refused" {
  image = Page.node(:leaf([Offer { number: 1, fixed: 1000, rate: 30 }])).image(7)
  expect Page.from_image(image, 8) is none
  expect Page.from_image([0; page_size], 0) is none
  for at in 0..image.size {
    expect Page.from_image(image[..at], 7) is none
    for bit in 0..8 {
      var changed = copy image
      changed[at] ^= u8(1 << bit)
      expect Page.from_image(changed, 7) is none
    }
  }
}
