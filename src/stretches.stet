// Lists who wins where, by following the recorded crossovers. It reads no hidden child's pages.
part proofs/stretches

import ./crossovers
import ./leads { Lead, are_rising, covers }
import ./offer { Offer }
import ./page { Child, Mismatch, Node, max_height }
import ./pager { Pager }
import ./subtree { Subtree }
import ./tonnage { Point, Tonnage, position, precedes }

// The points from `start` up to `end`, which isn't included. Without an end, it goes on for ever.
pub data Span { start: Point, end: Point? }

pub spec fn Span.has(self, point: Point) -> Bool {
  position(@start) <= position(point) and (@end is not some(end) or position(point) < position(end))
}

pub spec fn Span.ends_before(self, later: Span) -> Bool {
  @end is some(end) and position(end) <= position(later.start)
}

pub fn Span.is_over_at(self, point: Point) -> Bool {
  @end is some(end) and not point.is_before(end)
}

// A square bracket includes its tonnage, and a round one doesn't.
pub Span is Shown {
  fn text(self) -> Text {
    claim result[1..result.size - 1]
      == "{@start.tons}, " + if @end is some(end) { "{end.tons}" } else { "inf" }
    claim result[0] is '[' | '(' and result[result.size - 1] is ']' | ')'

    // A reader of the brackets would find just the tonnages that the span has.
    claim every tons: Tonnage {
      @has(tonnage.at(tons))
        == (is_within(@start.tons, tons, result[0] == '[')
          and (@end is not some(end) or is_within(tons, end.tons, result[result.size - 1] == ']')))
    } by {
      prove precedes(tonnage.at(tons), @start)
        != is_within(@start.tons, tons, not @start.is_just_above)

      if @end is some(end) {
        prove precedes(tonnage.at(tons), end) == is_within(tons, end.tons, end.is_just_above)
      }
    }

    opening = if @start.is_just_above { "(" } else { "[" }
    end = @end else return "{opening}{@start.tons}, inf)"
    closing = if end.is_just_above { "]" } else { ")" }
    "{opening}{@start.tons}, {end.tons}{closing}"
  }
}

spec fn is_within(low: Tonnage, high: Tonnage, may_be_equal: Bool) -> Bool {
  gap = high.numerator * low.denominator - low.numerator * high.denominator
  gap > 0 or (gap == 0 and may_be_equal)
}

// There's no winner where no offer takes the cargo.
pub data Stretch { span: Span, winner: Offer? }

// The stretches are in order, none is empty, and each names the offer that wins all through it.
// They cover the window exactly, unless there are no offers.
pub spec fn are_stretches_of(found: [Stretch], subtree: Subtree, window: Span) -> Bool {
  (every stretch in found {
    stretch.span.has(stretch.span.start) and stretch.winner is not none
  })
    and (every k in 0..found.size {
      every i in 0..k { found[i].span.ends_before(found[k].span) }
    })
    and (every stretch in found {
      every point: Point {
        if stretch.span.has(point) {
          window.has(point) and subtree.is_led_by(stretch.winner, point)
        }
      }
    })
    and (every point: Point {
      if window.has(point) {
        subtree.is_led_by(none, point) or any stretch in found { stretch.span.has(point) }
      }
    })
}

pub const all_cargoes = Span { start: tonnage.zero, end: none }

claim every point: Point { all_cargoes.has(point) }

pub fn below(edit pages: Pager, node: Node) -> List<Stretch> {
  spec layout = (old pages).layout
  claim pages.has_only_read(old pages)
  claim if succeeds and pages.is_as_expected and layout.is_sound_below(node, :by_rate) {
    are_stretches_of(result, layout.subtree_of(node), all_cargoes)
  }

  within(edit pages, node, all_cargoes)
}

fn within(edit pages: Pager, node: Node, window: Span) -> List<Stretch> {
  max_depth max_height
  spec layout = (old pages).layout
  spec is_sound = layout.is_sound_below(node, :by_rate)
  spec whole = layout.subtree_of(node)
  claim pages.has_only_read(old pages)
  claim if succeeds and pages.is_as_expected and is_sound {
    are_stretches_of(result, whole, window)
  }

  match node {
    :leaf(offers) => in_leaf(offers, window)
    :branch(children) => {
      recorded = crossovers.recorded_leads(children)
      if any at in 1..recorded.size { not recorded[at - 1].start.is_before(recorded[at].start) } {
        fail Mismatch {}
      }

      parts = shares(recorded, window)
      proof if is_sound { branch_is_shared(whole, children, recorded, parts, window) }

      var found = List<Stretch>()
      for done, part in parts {
        invariant if pages.is_as_expected and is_sound { fills(found, whole, parts, done) }

        more = within(edit pages, pages.child(children[part.entry]).value, part.span)
        proof if pages.is_as_expected and is_sound {
          next_part_is_filled(found, more, whole, parts, done, window)
        }

        found.append(more)
      }

      proof if pages.is_as_expected and is_sound {
        all_parts_are_filled(found, whole, parts, window)
      }

      found
    }
  }
}

fn in_leaf(offers: [Offer], window: Span) -> List<Stretch> {
  claim never panics
  claim if succeeds {
    are_stretches_of(result, Subtree { node: :leaf(offers), below: [] }, window)
  }

  row = crossovers.leaf_leads(offers)
  parts = shares(row, window)
  prove every part in parts { part.entry < offers.size }
  prove every point: Point {
    offers.is_empty() or not window.has(point) or any part in parts { part.span.has(point) }
  }

  found = parts.map(part => Stretch { span: part.span, winner: offers[part.entry] })
  prove found.size == parts.size and every k in 0..parts.size { found[k].span == parts[k].span }
  found
}

// The part of a window in which one entry of a row leads.
data Share { entry: Size, span: Span }

// Returns each entry that leads somewhere in the window, with its part of it.
fn shares(row: [Lead], window: Span) -> List<Share> {
  claim are_shares_of(result, row, row.size, window)

  var parts = List<Share>()
  for at, lead in row {
    invariant are_shares_of(parts, row, at, window)

    start = if lead.start.is_before(window.start) { window.start } else { lead.start }
    end = tonnage.earlier(row.get(at + 1)?.start, window.end)
    if end is some(limit) and not start.is_before(limit) { continue }
    parts.push(Share { entry: lead.entry, span: Span { start, end } })
  }

  parts
}
