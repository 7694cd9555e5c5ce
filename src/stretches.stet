// Lists who wins where, by following the recorded crossovers. It reads no hidden child's pages.
import ./crossovers
import ./leads { Lead }
import ./offer { Offer }
import ./page { Node, max_height }
import ./pager { Pager }
import ./tonnage { Point }

// The points from `start` up to `end`, which isn't included. Without an end, it goes on for ever.
pub data Span { start: Point, end: Point? }

// A square bracket includes its tonnage, and a round one doesn't.
pub Span is Shown {
  fn text(self) -> Text {
    opening = if @start.is_just_above { "(" } else { "[" }
    end = @end else return "{opening}{@start.tons}, inf)"
    closing = if end.is_just_above { "]" } else { ")" }
    "{opening}{@start.tons}, {end.tons}{closing}"
  }
}

pub data Stretch { span: Span, winner: Offer }

pub fn below(edit pages: Pager, node: Node) -> List<Stretch> {
  within(edit pages, node, Span { start: tonnage.zero, end: none })
}

fn within(edit pages: Pager, node: Node, window: Span) -> List<Stretch> {
  max_depth max_height

  match node {
    :leaf(offers) => {
      shares(crossovers.leaf_leads(offers), window)
        .map(((at, span)) => Stretch { span, winner: offers[at] })
    }
    :branch(children) => {
      shares(crossovers.recorded_leads(children), window)
        .flat_map(((at, span)) => within(edit pages, pages.child(children[at]).value, span))
    }
  }
}

// Returns each entry that leads somewhere in the window, with its part of it.
fn shares(row: [Lead], window: Span) -> List<(Size, Span)> {
  var parts = List<(Size, Span)>()
  for at, lead in row {
    start = if lead.start.is_before(window.start) { window.start } else { lead.start }
    end = tonnage.earlier(row.get(at + 1)?.start, window.end)
    if end is some(limit) and not start.is_before(limit) { continue }
    parts.push((lead.entry, Span { start, end }))
  }

  parts
}
