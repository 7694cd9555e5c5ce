// Why `among` is right.
part of leads

// Of the first `count` offers, one that comes before a lead's own in the row can beat it only
// before its stretch, and one that comes after it only past its stretch. Dropping the last lead
// keeps this.
spec fn is_settled(offers: [Offer], leads: [Lead], count: Int) -> Bool {
  0 <= count <= offers.size
    and rises_from_zero(leads)
    and (every lead in leads { lead.entry < count })
    and (every k in 0..leads.size {
      every i in 0..k { leads[i].entry < leads[k].entry }
    })
    and (every k in 0..leads.size {
      every point: Point {
        every j in 0..count {
          if is_preferred(offers[j], offers[leads[k].entry], point) {
            if j <= leads[k].entry {
              precedes(point, leads[k].start)
            } else {
              k + 1 == leads.size or not precedes(point, leads[k + 1].start)
            }
          }
        }
      }
    })
}

// The offers that come after the last lead's own never beat it.
spec fn last_is_unbeaten(offers: [Offer], leads: [Lead], count: Int) -> Bool {
  last = leads.last() else return count == 0
  count <= offers.size and every point: Point {
    every j in last.entry..count { not is_preferred(offers[j], offers[last.entry], point) }
  }
}

// While leads are being dropped, they may beat it, but only where the newcomer beats them.
spec fn newcomer_covers_dropped(offers: [Offer], leads: [Lead], newcomer: Int) -> Bool {
  newcomer < offers.size and every point: Point {
    every j in 0..newcomer {
      if leads.last() is not some(last)
          or (j > last.entry and is_preferred(offers[j], offers[last.entry], point)) {
        is_preferred(offers[newcomer], offers[j], point)
      }
    }
  }
}

// Where the newcomer beats an earlier lead within its stretch, it beats the last lead too, and
// before that one starts. So the last lead is always the first to be dropped.
proof fn earlier_leads_are_safe(offers: [Offer], leads: [Lead], newcomer: Int) {
  require is_settled(offers, leads, newcomer), newcomer < offers.size, leads.size > 0

  spec last = leads[leads.size - 1]
  claim every k in 0..leads.size - 1 {
    every point: Point {
      if precedes(point, leads[k + 1].start) {
        precedes(point, last.start)
          and not is_preferred(offers[last.entry], offers[leads[k].entry], point)
      }
    }
  }
}

// Some lead before the one at `end` covers each point before that one's start.
pub proof fn is_covered(leads: [Lead], end: Int, point: Point) {
  require rises_from_zero(leads), 0 < end <= leads.size
  require end == leads.size or precedes(point, leads[end].start)
  decreases end
  claim any k in 0..end { covers(leads, k, point) }

  if end > 1 and precedes(point, leads[end - 1].start) { is_covered(leads, end - 1, point) }
}
