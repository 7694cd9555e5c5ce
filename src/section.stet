// A book has a section for the offers without limits, and one for those with them. The first keeps
// the crossovers, which limits would break. The second is made when it's first needed.
import ./layout { Layout }
import ./offer { Offer }
import ./page { Header, PageNumber, Roots }
import ./pager { Pager }
import ./subtree { Subtree }
import ./tree { Edit, Tree }

// Two trees with the same offers. Winners are found in the index.
pub data Section { index: Tree, by_number: Tree, has_limits: Bool }

pub const unlimited = Section { index: :by_rate, by_number: :by_number, has_limits: false }

pub fn limited(header: Header) -> Section? {
  Roots { by_min, by_number } = try header.limited
  Section { index: :by_min(by_min), by_number: :limited_by_number(by_number), has_limits: true }
}

pub fn of(header: Header, has_limits: Bool) -> Section? {
  if has_limits { limited(header) } else { unlimited }
}

pub spec fn Section.contents(self, now: Layout) -> Subtree { @by_number.contents(now) }

pub spec fn Section.has_root(self, page: PageNumber) -> Bool {
  page == @index.root() or page == @by_number.root()
}

// Both trees are sound and have the same offers, which belong in this section.
pub spec fn Section.is_sound_in(self, now: Layout) -> Bool {
  @index.root() != @by_number.root()
    and @index.is_sound_in(now)
    and @by_number.is_sound_in(now)
    and every offer: Offer {
      is_live = @contents(now).has(offer)
      @index.contents(now).has(offer) == is_live
        and (not is_live or offer.has_limits() == @has_limits)
    }
}

// Inserts an offer that the section doesn't have, or removes one that it has.
pub fn Section.apply(self, edit pages: Pager, change: Edit) {
  spec before = (old pages).layout
  proved require if pages.is_as_expected {
    @is_sound_in(pages.layout) and change.offer().has_limits() == @has_limits
  }

  claim pages.goes_on_from(old pages)
  claim if succeeds and pages.is_as_expected {
    @is_sound_in(pages.layout) and change.is_made(@contents(before), @contents(pages.layout))
  }

  // The other section is left alone.
  claim if succeeds and pages.is_as_expected {
    every page: PageNumber {
      if not @has_root(page) and before.is_held(page) {
        pages.layout.slot(page) == before.slot(page)
      }
    }
  }

  @index.apply(edit pages, change)
  @by_number.apply(edit pages, change)
}
