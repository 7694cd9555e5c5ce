// Why `repair` is right.
part of crossovers

// The leads rise from zero, and from its start on, each is ahead of every child before its own.
spec fn beat_earlier_children(row: [Subtree], found: [Lead], count: Int) -> Bool {
  0 <= count <= row.size
    and (every lead in found { lead.entry < count })
    and are_in_row_order(found)
    and leads.are_rising(found)
    and (found.is_empty() or position(found[0].start) == 0)
    and every lead in found {
      every j in 0..lead.entry {
        every point: Point {
          position(point) < position(lead.start) or row[lead.entry].is_ahead_of(row[j], point)
        }
      }
    }
}

spec fn has_ended(found: [Lead], k: Int, point: Point) -> Bool {
  0 <= k + 1 < found.size and position(found[k + 1].start) <= position(point)
}

// These are the leads among the first `count` children.
spec fn are_true_leads(row: [Subtree], found: [Lead], count: Int) -> Bool {
  opaque
  beat_earlier_children(row, found, count)
    and found.is_empty() == (count == 0)
    and every k in 0..found.size {
      every j in found[k].entry + 1..count {
        every point: Point {
          not row[j].is_ahead_of(row[found[k].entry], point) or has_ended(found, k, point)
        }
      }
    }
}

// While a newcomer is being admitted, a child that was dropped or skipped may be ahead of a lead
// within its stretch, but only where the newcomer is ahead of that child.
spec fn is_admitting(row: [Subtree], found: [Lead], newcomer: Int) -> Bool {
  opaque
  beat_earlier_children(row, found, newcomer)
    and newcomer < row.size
    and (not found.is_empty()
      or are_true_leads(row, [Lead { entry: Size(newcomer), start: tonnage.zero }], newcomer + 1))
    and (every k in 0..found.size {
      every m in k + 1..found.size {
        every point: Point {
          not row[found[m].entry].is_ahead_of(row[found[k].entry], point)
            or has_ended(found, k, point)
        }
      }
    })
    and every k in 0..found.size {
      every j in found[k].entry + 1..newcomer {
        every point: Point {
          not row[j].is_ahead_of(row[found[k].entry], point)
            or has_ended(found, k, point)
            or row[newcomer].is_ahead_of(row[j], point)
        }
      }
    }
}

// The newcomer is hidden, or follows the last lead, or that lead is dropped.
proof fn admission_goes_on(row: [Subtree], found: [Lead], newcomer: Size, overtakes: Point?) {
  require is_admitting(row, found, newcomer), found.size > 0
  require is_crossover(overtakes, row[found[found.size - 1].entry], row[newcomer])

  spec last = found[found.size - 1]
  claim if overtakes is none { are_true_leads(row, found, newcomer + 1) }
  claim if overtakes is some(start) and position(last.start) < position(start) {
    are_true_leads(row, found + [Lead { entry: newcomer, start }], newcomer + 1)
  }

  claim if overtakes is some(start) and position(start) <= position(last.start) {
    is_admitting(row, found[..found.size - 1], newcomer)
  }

  prove every j in 0..newcomer {
    every point: Point {
      if position(last.start) <= position(point)
          and row[newcomer].is_ahead_of(row[last.entry], point) {
        row[newcomer].is_ahead_of(row[j], point)
      }
    }
  }

  prove every k in 0..found.size {
    every j in found[k].entry + 1..newcomer + 1 {
      every point: Point {
        if row[j].is_ahead_of(row[found[k].entry], point) and not has_ended(found, k, point) {
          row[newcomer].is_ahead_of(row[last.entry], point)
        }
      }
    }
  }
}

// The children before `entry` are dealt with, apart from the hidden ones that follow an unchanged
// leader, which are skipped.
spec fn is_repaired_before(
  children: [Child],
  row: [Subtree],
  end: Int,
  found: [Lead],
  entry: Int,
  unchanged_leader: Size?,
) -> Bool {
  leader = unchanged_leader else return are_true_leads(row, found, entry)
  0 <= end <= leader < entry <= children.size
    and children[leader].leads_from is not none
    and (every j in leader + 1..entry { children[j].leads_from is none })
    and are_true_leads(row, found, leader + 1)
}

proof fn earlier_leads_stand(
  children: [Child],
  row: [Subtree],
  start: Int,
  end: Int,
  found: [Lead],
) {
  require is_repairable(children, row, start, end), are_recorded(found, children[..start])

  spec count = if found.last() is some(lead) { lead.entry + 1 } else { 0 }
  claim are_true_leads(row, found, count)

  prove every lead in found {
    lead.entry < count and children[lead.entry].leads_from == lead.start
  }

  if count > 0 {
    prove has_true_crossovers_in(children, row, 0, count)
    prove every m in 0..count {
      children[m].leads_from is none or any lead in found { lead.entry == m }
    }

    prove beat_earlier_children(row, found, count)
  }
}

spec fn is_contender(
  children: [Child],
  row: [Subtree],
  found: [Lead],
  entry: Size,
  unchanged_leader: Size?,
) -> Bool {
  subtree.is_sound_row(:by_rate, children, row)
    and is_admitting(row, found, entry)
    and (unchanged_leader is not some(leader)
      or (leader < entry and is_crossover(children[entry].leads_from, row[leader], row[entry])))
}

// A skipped child is ahead of the unchanged leader before it only where the next one is ahead of
// both. And that next one's recorded start is where it overtakes the one before.
proof fn contender_is_ready(
  children: [Child],
  row: [Subtree],
  start: Int,
  end: Int,
  found: [Lead],
  entry: Size,
  unchanged_leader: Size?,
) {
  require entry < children.size, is_repairable(children, row, start, end)
  require is_repaired_before(children, row, end, found, entry, unchanged_leader)
  require unchanged_leader is none or children[entry].leads_from is not none
  claim is_contender(children, row, found, entry, unchanged_leader)

  if unchanged_leader is some(leader) {
    prove every j in leader + 1..entry + 1 {
      every point: Point {
        not row[j].is_ahead_of(row[leader], point) or has_started(children[entry], point)
      }
    }
  }
}

proof fn last_children_stay_hidden(
  children: [Child],
  row: [Subtree],
  end: Int,
  found: [Lead],
  unchanged_leader: Size?,
) {
  require has_true_crossovers_in(children, row, end, children.size)
  require is_repaired_before(children, row, end, found, children.size, unchanged_leader)
  claim are_true_leads(row, found, children.size)
}

proof fn true_leads_are_recorded(children: [Child], row: [Subtree], found: [Lead]) {
  require children.size == row.size, row.size > 0
  require are_true_leads(row, found, row.size), are_recorded(found, children)
  claim has_true_crossovers(children, row)

  prove has_started(children[found[0].entry], tonnage.zero)
  prove every k in 0..found.size {
    every point: Point {
      if has_ended(found, k, point) {
        found[k].entry < found[k + 1].entry and has_started(children[found[k + 1].entry], point)
      }
    }
  }
}
