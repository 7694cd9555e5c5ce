// Reads and repairs the crossover points in the branches of the tree by rate.
import ./leads { Lead }
import ./offer { Offer, cheapest }
import ./page { Child, PageNumber }
import ./pager { Pager }
import ./tonnage { Point }

// Returns the winner among the offers below a page. It reads one page at each level.
pub fn winner(edit pages: Pager, page: PageNumber, point: Point) -> Offer? {
  node = pages.node(page)
  match node {
    :leaf(offers) => cheapest(offers, point)
    :branch(children) => {
      leader = children.last_where(child => {
        child.leads_from is some(start) and not point.is_before(start)
      }) else panic("some child leads from zero")

      winner(edit pages, leader.page, point)
    }
  }
}

pub fn recorded_leads(children: [Child]) -> List<Lead> {
  var recorded = List<Lead>()
  for entry, child in children {
    if child.leads_from is some(start) { recorded.push(Lead { entry, start }) }
  }

  recorded
}

// Works out a branch's crossovers again, now that the children in start..end are new.
pub fn repair(edit pages: Pager, edit children: [Child], start: Size, end: Size) {
  // A child that lost to unchanged leaders on both sides of it still does. So the only hidden ones
  // that can come back are between the change and the nearest leader on each side.
  var repaired = recorded_leads(children[..start])
  first_contender = if repaired.last() is some(lead) { lead.entry + 1 } else { 0 }
  var unchanged_leader: Size? = none

  for entry in first_contender..children.size {
    child = children[entry]
    if unchanged_leader is not none and child.leads_from is none { continue }
    leads.admit(edit repaired, entry, rival => {
      if rival == unchanged_leader { return child.leads_from }
      crossover(edit pages, children[rival].page, child.page)
    })

    if entry >= end and child.leads_from is not none { unchanged_leader = entry }
  }

  for edit child in children { child.leads_from = none }
  for lead in repaired { children[lead.entry].leads_from = lead.start }
}

// Returns the point from which the best offer below `right` beats the best below `left`, which is
// earlier in the tree. Each side is narrowed to the child that leads there, down to two leaves.
fn crossover(edit pages: Pager, left: PageNumber, right: PageNumber) -> Point? {
  (left_node, right_node) = (pages.node(left), pages.node(right))
  match (left_node, right_node) {
    (:branch(children), _) => {
      (page, end) = last_to_lead_before(children, point => is_ahead(edit pages, right, left, point))
      tonnage.earlier(crossover(edit pages, page, right), end)
    }
    (_, :branch(children)) => {
      (page, end) = last_to_lead_before(children, point => is_ahead(edit pages, right, left, point))
      tonnage.earlier(crossover(edit pages, left, page), end)
    }
    (:leaf(first), :leaf(second)) => {
      leads.among(first + second).first_where(lead => lead.entry >= first.size)?.start
    }
  }
}

fn is_ahead(edit pages: Pager, page: PageNumber, rival: PageNumber, point: Point) -> Bool {
  ours = winner(edit pages, page, point) else panic("only a root is ever empty")
  theirs = winner(edit pages, rival, point) else panic("only a root is ever empty")
  ours.beats(theirs, point)
}

// Finds the child that leads just before a crossover, or from zero if the crossover is there.
// Returns its page and the end of its stretch, which the crossover can't be beyond.
fn last_to_lead_before<E>(
  children: [Child],
  has_crossed: fn(Point) -> Bool fails E,
) -> (PageNumber, Point?) {
  recorded = recorded_leads(children)
  at = recorded[1..].partition_point(lead => not has_crossed(lead.start))
  (children[recorded[at].entry].page, recorded.get(at + 1)?.start)
}
