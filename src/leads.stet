// Where the lead passes along a row of entries, which are offers or whole subtrees of them.
//
// The row runs from the highest rate to the lowest. So an entry that has overtaken an earlier one
// stays ahead of it, and each entry leads over one stretch at most.
part proofs/leads

import ./offer { Offer, is_preferred }
import ./tonnage { Point, precedes }

// The entry at this position in the row leads from `start` until the next Lead's start.
pub data Lead { entry: Size, start: Point }

// Adds the row's next entry. `overtakes` gives the point from which it beats an earlier entry.
pub fn admit<E>(edit leads: List<Lead>, entry: Size, overtakes: fn(Size) -> Point? fails E) {
  while leads.last() is some(last) {
    start = overtakes(last.entry) else return
    if last.start.is_before(start) { return leads.push(Lead { entry, start }) }
    leads.pop()
  }

  leads.push(Lead { entry, start: tonnage.zero })
}

// Returns the leads among offers whose rates never rise.
pub fn among(offers: [Offer]) -> List<Lead> {
  require every at in 1..offers.size { offers[at].rate <= offers[at - 1].rate }
  claim never panics
  claim are_leads_among(result, offers)

  var leads = List<Lead>()
  for entry, offer in offers {
    invariant is_settled(offers, leads, entry) and last_is_unbeaten(offers, leads, entry)
    invariant beats_earlier(offers, leads)

    admit(edit leads, entry, rival => {
      invariant is_settled(offers, leads, entry) and newcomer_covers_dropped(offers, leads, entry)

      proof earlier_leads_are_safe(offers, leads, entry)

      offer.overtakes(offers[rival])
    })
  }

  leads
}

pub spec fn are_leads_among(leads: [Lead], offers: [Offer]) -> Bool {
  // Every point is in exactly one stretch, and no stretch is empty.
  leads.is_empty() == offers.is_empty()
    and rises_from_zero(leads)
    // No offer is preferred to a stretch's own, anywhere in that stretch.
    and (every lead in leads { lead.entry < offers.size })
    and (every k in 0..leads.size {
      every point: Point {
        if covers(leads, k, point) {
          every rival in offers { not is_preferred(rival, offers[leads[k].entry], point) }
        }
      }
    })
    // From its start on, a lead's own offer beats all that come before it in the row.
    and beats_earlier(offers, leads)
}

pub spec fn rises_from_zero(leads: [Lead]) -> Bool {
  (leads.is_empty() or leads[0].start == tonnage.zero) and are_rising(leads)
}

pub spec fn are_rising(leads: [Lead]) -> Bool {
  every k in 0..leads.size {
    every i in 0..k { precedes(leads[i].start, leads[k].start) }
  }
}

pub spec fn covers(leads: [Lead], k: Int, point: Point) -> Bool {
  0 <= k < leads.size
    and not precedes(point, leads[k].start)
    and (k + 1 == leads.size or precedes(point, leads[k + 1].start))
}

pub spec fn beats_earlier(offers: [Offer], leads: [Lead]) -> Bool {
  every lead in leads {
    lead.entry < offers.size and every point: Point {
      every j in 0..lead.entry {
        precedes(point, lead.start) or is_preferred(offers[lead.entry], offers[j], point)
      }
    }
  }
}
