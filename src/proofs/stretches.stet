// Why the stretches are right.
part of stretches

// These are the parts of the window that the first `count` leads have.
spec fn are_shares_of(parts: [Share], row: [Lead], count: Int, window: Span) -> Bool {
  0 <= count <= row.size
    and (every part in parts {
      part.span.has(part.span.start) and any k in 0..count { is_share_of(part, row, k, window) }
    })
    and (not are_rising(row) or are_in_order(parts))
    and every point: Point {
      if count > 0
          and window.has(point)
          and position(row[0].start) <= position(point)
          and (count == row.size or position(point) < position(row[count].start)) {
        any part in parts { part.span.has(point) }
      }
    }
}

spec fn is_share_of(part: Share, row: [Lead], k: Int, window: Span) -> Bool {
  0 <= k < row.size
    and part.entry == row[k].entry
    and position(window.start) <= position(part.span.start)
    and position(row[k].start) <= position(part.span.start)
    and ends_by(part.span, window.end)
    and ends_by(part.span, row.get(k + 1)?.start)
}

spec fn ends_by(span: Span, limit: Point?) -> Bool {
  limit is not some(last) or (span.end is some(end) and position(end) <= position(last))
}

spec fn are_in_order(parts: [Share]) -> Bool {
  every k in 0..parts.size {
    every i in 0..k { parts[i].span.ends_before(parts[k].span) }
  }
}

// The parts make up the window, and each one's child has the branch's winners there.
spec fn is_shared(branch: Subtree, parts: [Share], window: Span) -> Bool {
  branch.node is :branch(_)
    and are_in_order(parts)
    and (every part in parts {
      part.entry < branch.below.size and every point: Point {
        if part.span.has(point) {
          window.has(point)
            and branch.below[part.entry].has(branch.below[part.entry].best(point))
            and branch.best_rank(point) == branch.below[part.entry].best_rank(point)
        }
      }
    })
    and every point: Point {
      not window.has(point) or any part in parts { part.span.has(point) }
    }
}

proof fn branch_is_shared(
  branch: Subtree,
  children: [Child],
  recorded: [Lead],
  parts: [Share],
  window: Span,
) {
  require branch.node is :branch(own) and own == children, branch.is_sound(:by_rate)
  require crossovers.are_recorded(recorded, children),
    are_shares_of(parts, recorded, recorded.size, window)
  claim is_shared(branch, parts, window)

  crossovers.recorded_leads_are_true(branch, children, recorded)
  prove every part in parts {
    every k in 0..recorded.size {
      every point: Point {
        if is_share_of(part, recorded, k, window) and part.span.has(point) {
          covers(recorded, k, point)
        }
      }
    }
  }
}

// These are the stretches of the first `count` parts.
spec fn fills(found: [Stretch], branch: Subtree, parts: [Share], count: Int) -> Bool {
  0 <= count <= parts.size
    and (every stretch in found {
      stretch.span.has(stretch.span.start) and stretch.winner is not none
    })
    and (every k in 0..found.size {
      every i in 0..k { found[i].span.ends_before(found[k].span) }
    })
    and (every stretch in found {
      every point: Point {
        if stretch.span.has(point) {
          branch.is_led_by(stretch.winner, point) and any k in 0..count { parts[k].span.has(point) }
        }
      }
    })
    and every k in 0..count {
      every point: Point {
        not parts[k].span.has(point) or any stretch in found { stretch.span.has(point) }
      }
    }
}

proof fn next_part_is_filled(
  found: [Stretch],
  more: [Stretch],
  branch: Subtree,
  parts: [Share],
  count: Int,
  window: Span,
) {
  require is_shared(branch, parts, window), fills(found, branch, parts, count), count < parts.size
  require are_stretches_of(more, branch.below[parts[count].entry], parts[count].span)
  claim fills(found + more, branch, parts, count + 1)

  prove every earlier in found {
    every later in more { earlier.span.ends_before(later.span) }
  } by {
    prove parts[count].span.has(later.span.start)
    prove not earlier.span.has(later.span.start)
    prove position(earlier.span.start) < position(later.span.start)
  }

  prove every stretch in more {
    every point: Point {
      not stretch.span.has(point) or branch.is_led_by(stretch.winner, point)
    }
  }
}

proof fn all_parts_are_filled(found: [Stretch], branch: Subtree, parts: [Share], window: Span) {
  require is_shared(branch, parts, window), fills(found, branch, parts, parts.size)
  claim are_stretches_of(found, branch, window)
}
