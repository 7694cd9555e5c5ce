// Reads and repairs the crossover points in the branches of the tree by rate.
part proofs/crossovers, proofs/repair

import ./layout { Layout }
import ./leads { Lead, covers, rises_from_zero }
import ./offer { Offer, cheapest, rank }
import ./page { Child, Mismatch, Node, max_height }
import ./pager { Pager }
import ./subtree { Subtree, has_started, has_true_crossovers, has_true_crossovers_in }
import ./tonnage { Point, position }

// Returns the winner among the offers in or below a node. It reads one page at each level.
pub fn winner(edit pages: Pager, node: Node, point: Point) -> Offer? {
  max_depth max_height
  spec layout = (old pages).layout
  claim pages.has_only_read(old pages)
  claim if succeeds and pages.is_as_expected and layout.is_sound_below(node, :by_rate) {
    layout.subtree_of(node).is_led_by(result, point)
  }

  match node {
    :leaf(offers) => cheapest(offers, point)
    :branch(children) => {
      at = children.find_last_where(child => {
        child.leads_from is some(start) and not point.is_before(start)
      }) else fail Mismatch {}

      proof if layout.is_sound_below(node, :by_rate) {
        subtree.leader_has_the_winner(layout.subtree_of(node), children, at, point)
      }

      winner(edit pages, pages.child(children[at]).value, point)
    }
  }
}

// Returns the leads among offers that were read from leaves. If their rates rise, a leaf is in the
// wrong place.
pub fn leaf_leads(offers: [Offer]) -> List<Lead> {
  claim if succeeds { leads.are_leads_among(result, offers) }

  if any at in 1..offers.size { offers[at].rate > offers[at - 1].rate } { fail Mismatch {} }
  leads.among(offers)
}

pub fn recorded_leads(children: [Child]) -> List<Lead> {
  claim are_recorded(result, children)

  var recorded = List<Lead>()
  for entry, child in children {
    if child.leads_from is some(start) { recorded.push(Lead { entry, start }) }
  }

  recorded
}

// These are the children that have a crossover, in order.
pub spec fn are_recorded(recorded: [Lead], children: [Child]) -> Bool {
  (every lead in recorded {
    lead.entry < children.size and children[lead.entry].leads_from == lead.start
  })
    and are_in_row_order(recorded)
    and every entry, child in children {
      child.leads_from is none or any lead in recorded { lead.entry == entry }
    }
}

pub spec fn are_in_row_order(recorded: [Lead]) -> Bool {
  every k in 0..recorded.size {
    every i in 0..k { recorded[i].entry < recorded[k].entry }
  }
}

// The children are sound and in order. Outside start..end, their crossovers are as they would be in
// some sound branch, whatever that had in between.
pub spec fn is_repairable(children: [Child], row: [Subtree], start: Int, end: Int) -> Bool {
  0 <= start <= end <= children.size
    and subtree.is_sound_row(:by_rate, children, row)
    and has_true_crossovers_in(children, row, end, children.size)
    and every last in 0..start {
      if children[last].leads_from is not none {
        has_true_crossovers_in(children, row, 0, last + 1)
          and any k in 0..last + 1 { has_started(children[k], tonnage.zero) }
      }
    }
}

// Works out a branch's crossovers again, now that the children in start..end are new.
pub fn repair(edit pages: Pager, edit children: [Child], start: Size, end: Size) {
  spec layout = (old pages).layout
  spec row = layout.row(old children)
  spec is_sound = layout.has_all(old children) and is_repairable(old children, row, start, end)
  claim pages.has_only_read(old pages)
  claim children.size == (old children).size and every k in 0..children.size {
    children[k].page == (old children)[k].page and children[k].first == (old children)[k].first
  }

  claim if succeeds and pages.is_as_expected and is_sound { has_true_crossovers(children, row) }

  // A child that lost to unchanged leaders on both sides of it still does. So the only hidden ones
  // that can come back are between the change and the nearest leader on each side.
  var repaired = recorded_leads(children[..start])
  first_contender = if repaired.last() is some(lead) { lead.entry + 1 } else { 0 }
  var unchanged_leader: Size? = none
  proof if is_sound { earlier_leads_stand(children, row, start, end, repaired) }

  for entry in first_contender..children.size {
    invariant if pages.is_as_expected and is_sound {
      is_repaired_before(children, row, end, repaired, entry, unchanged_leader)
    }

    child = children[entry]
    if unchanged_leader is not none and child.leads_from is none { continue }
    proof if pages.is_as_expected and is_sound {
      contender_is_ready(children, row, start, end, repaired, entry, unchanged_leader)
    }

    admit_child(edit pages, edit repaired, children, entry, unchanged_leader)
    if entry >= end and child.leads_from is not none { unchanged_leader = entry }
  }

  proof if pages.is_as_expected and is_sound {
    last_children_stay_hidden(children, row, end, repaired, unchanged_leader)
  }

  record(edit children, repaired)
  proof if pages.is_as_expected and is_sound { true_leads_are_recorded(children, row, repaired) }
}

// If the child and the last leader before it are both unchanged, so is their crossover.
fn admit_child(
  edit pages: Pager,
  edit found: List<Lead>,
  children: [Child],
  entry: Size,
  unchanged_leader: Size?,
) {
  spec layout = (old pages).layout
  spec row = layout.row(children)
  spec is_sound =
    layout.has_all(children) and is_contender(children, row, old found, entry, unchanged_leader)
  claim pages.has_only_read(old pages)
  claim if succeeds and pages.is_as_expected and is_sound { are_true_leads(row, found, entry + 1) }

  child = children[entry]
  leads.admit(edit found, entry, rival => {
    invariant if pages.is_as_expected and is_sound { is_admitting(row, found, entry) }

    start = if rival == unchanged_leader {
      child.leads_from
    } else {
      crossover(edit pages, children[rival], child)
    }

    proof if pages.is_as_expected and is_sound { admission_goes_on(row, found, entry, start) }
    start
  })
}

fn record(edit children: [Child], found: [Lead]) {
  claim children.size == (old children).size and every k in 0..children.size {
    children[k].page == (old children)[k].page and children[k].first == (old children)[k].first
  }

  claim if are_in_row_order(found) { are_recorded(found, children) }

  for edit child in children { child.leads_from = none }
  for lead in found { children[lead.entry].leads_from = lead.start }
}

// Returns the point from which the best offer below `right` beats the best below `left`, which is
// earlier in the tree. Each side is narrowed to the child that leads there, down to two leaves.
fn crossover(edit pages: Pager, left: Child, right: Child) -> Point? {
  max_depth 2 * max_height
  spec layout = (old pages).layout
  spec is_sound = are_rivals(layout, left, right)
  spec earlier = layout.slot(left.page).subtree
  spec later = layout.slot(right.page).subtree
  claim pages.has_only_read(old pages)
  claim if succeeds and pages.is_as_expected and is_sound { is_crossover(result, earlier, later) }

  proof if is_sound { lead_is_kept(earlier, later) }
  (left_node, right_node) = (pages.child(left), pages.child(right))
  match (left_node, right_node) {
    (:branch(children), _) => {
      (leader, end) = last_to_lead_before(edit pages, children, left_node.value, right_node.value)
      tonnage.earlier(crossover(edit pages, leader, right), end)
    }
    (_, :branch(children)) => {
      (leader, end) = last_to_lead_before(edit pages, children, left_node.value, right_node.value)
      tonnage.earlier(crossover(edit pages, left, leader), end)
    }
    (:leaf(first), :leaf(second)) => leaf_crossover(first, second)
  }
}

fn leaf_crossover(first: List<Offer>, second: List<Offer>) -> Point? {
  spec earlier = Subtree { node: :leaf(first), below: [] }
  spec later = Subtree { node: :leaf(second), below: [] }
  claim if succeeds and first.size > 0 and second.size > 0 { is_crossover(result, earlier, later) }

  offers = first + second
  row = leaf_leads(offers)
  at = row.find_where(lead => lead.entry >= first.size) else row.size
  proof if first.size > 0 and second.size > 0 {
    leaves_cross(earlier, later, offers, first.size, row, at)
  }

  row.get(at)?.start
}

fn is_ahead(edit pages: Pager, node: Node, rival: Node, point: Point) -> Bool {
  spec layout = (old pages).layout
  claim pages.has_only_read(old pages)
  claim if succeeds
      and pages.is_as_expected
      and layout.is_sound_below(node, :by_rate)
      and layout.is_sound_below(rival, :by_rate) {
    result == layout.subtree_of(node).is_ahead_of(layout.subtree_of(rival), point)
  }

  ours = winner(edit pages, node, point) else fail Mismatch {}
  theirs = winner(edit pages, rival, point) else fail Mismatch {}
  ours.beats(theirs, point)
}

// Finds the child that leads just before `right` overtakes `left`, or from zero if that's where it
// does. Returns it with the end of its stretch, which the crossover can't be beyond.
fn last_to_lead_before(
  edit pages: Pager,
  children: [Child],
  left: Node,
  right: Node,
) -> (Child, Point?) {
  spec layout = (old pages).layout
  spec earlier = layout.subtree_of(left)
  spec later = layout.subtree_of(right)
  spec branch = layout.subtree_of(:branch(children))
  spec is_sound = layout.is_sound_below(left, :by_rate)
    and layout.is_sound_below(right, :by_rate)
    and layout.is_sound_below(:branch(children), :by_rate)
  claim pages.has_only_read(old pages)
  claim if succeeds and pages.is_as_expected and is_sound {
    is_sound_child(layout, result.0)
      and is_narrowed(branch, layout.slot(result.0.page).subtree, result.1, earlier, later)
  }

  recorded = recorded_leads(children)
  if recorded.is_empty() { fail Mismatch {} }
  var at: Size = 0, crossed = recorded.size
  while at + 1 < crossed {
    invariant if pages.is_as_expected and is_sound {
      (at == 0 or not later.is_ahead_of(earlier, recorded[at].start))
        and (crossed == recorded.size or later.is_ahead_of(earlier, recorded[crossed].start))
    }

    middle = (at + crossed) / 2
    if is_ahead(edit pages, right, left, recorded[middle].start) {
      crossed = middle
    } else {
      at = middle
    }
  }

  proof if pages.is_as_expected and is_sound {
    lead_narrows(branch, children, recorded, at, earlier, later)
  }

  (children[recorded[at].entry], recorded.get(at + 1)?.start)
}
