// Checks a whole book. A checksum can't show that a page is out of date, as after a write that the
// disk lost, so this also checks that the pages agree with each other.
import ./envelope
import ./leads
import ./offer { Offer }
import ./page { Child, Damaged, Flaw, PageNumber, max_height }
import ./pager { Pager, header_page }
import ./section { Section }
import ./tonnage { Point }
import ./tree { Tree }

pub data Summary { offers: Size, winners: Size, pages: Size, free_pages: Size }

// What the check found below a page: its offers and those of them that win there, both in the
// tree's order.
data Findings { height: Int, offers: List<Offer>, winners: List<Offer> }

fn insist(holds: Bool, page: PageNumber, flaw: Flaw) {
  if not holds { fail Damaged { page, flaw } }
}

// The transaction mustn't have changed anything yet.
pub fn check(edit pages: Pager) -> Summary {
  var seen = Set<PageNumber>()
  visit(edit seen, header_page)
  by_rate = check_section(edit pages, edit seen, section.unlimited)
  var limited = List<Offer>()
  if section.limited(pages.header) is some(other) {
    limited = check_section(edit pages, edit seen, other).offers
    numbers = Set.of(limited.map(offer => offer.number))
    is_shared = by_rate.offers.any(offer => numbers.has(offer.number))
    insist(not is_shared, other.by_number.root(), :shared_number)
  }

  pages_in_use = seen.size
  var next_free = pages.header.first_free
  while next_free is some(page) {
    visit(edit seen, page)
    next_free = pages.next_free(page)
  }

  pages.check_page_count()
  page_count = pages.header.page_count
  insist(seen.size == page_count and seen.all(page => page < page_count), header_page, :wrong_count)
  Summary {
    offers: by_rate.offers.size + limited.size,
    winners: count_winners(by_rate.winners, limited),
    pages: page_count,
    free_pages: page_count - pages_in_use,
  }
}

// An offer that's hidden among those without limits is hidden among all, so it's left out.
fn count_winners(leaders: [Offer], limited: [Offer]) -> Size {
  if limited.is_empty() { return leaders.size }
  Set.of(envelope.among(leaders + limited).filter_map(stretch => stretch.winner?.number)).size
}

// Returns its offers from the earliest, and the winners in its index.
fn check_section(edit pages: Pager, edit seen: Set<PageNumber>, checked: Section) -> Findings {
  root = checked.index.root()
  var index = check_node(edit pages, edit seen, checked.index, root)
  offers = check_node(edit pages, edit seen, checked.by_number, checked.by_number.root()).offers
  index.offers.sort_by_int(offer => offer.number)
  insist(index.offers == offers, root, :different_offers)
  insist(offers.all(offer => offer.has_limits() == checked.has_limits), root, :wrong_kind)
  insist(offers.all(offer => offer.number < pages.header.next_offer), header_page, :wrong_count)
  index
}

fn visit(edit seen: Set<PageNumber>, page: PageNumber) {
  insist(not seen.has(page), page, :used_twice)
  seen.add(page)
}

fn check_node(
  edit pages: Pager,
  edit seen: Set<PageNumber>,
  tree: Tree,
  page: PageNumber,
) -> Findings {
  max_depth max_height

  visit(edit seen, page)
  (node, capacity) = (pages.node(page).value, pages.header.capacity)
  fewest = if page != tree.root() {
    node.min_entries(capacity)
  } else if node is :leaf(_) {
    0
  } else {
    2
  }

  insist(fewest <= node.entry_count() <= node.max_entries(capacity), page, :unbalanced)

  match node {
    :leaf(offers) => {
      insist(tree.is_sorted(offers), page, :out_of_order)
      Findings { height: 1, offers, winners: winners_among(tree, offers) }
    }
    :branch(children) => {
      subtrees = children.map(child => check_node(edit pages, edit seen, tree, child.page))
      check_branch(tree, page, children, subtrees)
    }
  }
}

fn check_branch(
  tree: Tree,
  page: PageNumber,
  children: [Child],
  take subtrees: List<Findings>,
) -> Findings {
  // Each subtree is in order, and isn't empty.
  for at in 1..subtrees.size {
    earlier = subtrees[at - 1].offers
    insist(tree.is_before(earlier[earlier.size - 1], subtrees[at].offers[0]), page, :out_of_order)
  }

  starts = lead_starts(subtrees)
  for at, child in children {
    insist(subtrees[at].height == subtrees[0].height, page, :unbalanced)
    insist(child.first == subtrees[at].offers[0], page, :out_of_order)
    insist(is_same_point(child.leads_from, starts[at]), page, :wrong_crossover)
  }

  winners = winners_among(tree, subtrees.flat_map(subtree => subtree.winners))
  height = subtrees[0].height + 1
  var offers = List<Offer>()
  offers.reserve(subtrees.sum(subtree => subtree.offers.size))
  for subtree in take subtrees { offers.append(take subtree.offers) }
  Findings { height, offers, winners }
}

// Where each subtree takes the lead. This goes by the offers, and by no recorded crossover.
fn lead_starts(subtrees: [Findings]) -> List<Point?> {
  var contenders = List<Offer>(), owners = List<Size>()
  for at, subtree in subtrees {
    contenders.extend(subtree.winners)
    owners.grow_to(contenders.size, at)
  }

  var starts: List<Point?> = List.filled(subtrees.size, none)
  for lead in reverse leads.among(contenders) { starts[owners[lead.entry]] = lead.start }
  starts
}

fn winners_among(tree: Tree, offers: [Offer]) -> List<Offer> {
  if tree.has_crossovers() { leads.among(offers).map(lead => offers[lead.entry]) } else { [] }
}

fn is_same_point(a: Point?, b: Point?) -> Bool {
  (some(first), some(second)) = (a, b) else return a is none and b is none
  not first.is_before(second) and not second.is_before(first)
}
