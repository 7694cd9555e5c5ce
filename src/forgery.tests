// Books that no command would write, though every page has a good checksum.
import ./offer { OfferNumber }
import ./page { Header, Page, PageNumber, Roots, page_size }
import ./page_file
import ./samples { numbered, tiny }

pub fn leaf(numbers: [OfferNumber]) -> Page {
  :node(:leaf(numbers.map(number => numbered(number))))
}

// Writes a book with these pages after its header, which counts them unless it's given a count.
pub fn forge(
  folder: Path,
  pages: [Page],
  next_offer: OfferNumber = 2,
  limited: Roots? = none,
  page_count: PageNumber? = none,
) {
  header = Header {
    capacity: tiny,
    page_count: page_count else (1 + pages.size),
    first_free: none,
    next_offer,
    limited,
  }

  page_file.create(folder, [Page.header(header)] + pages)
}

// Each file that would be left if just one of the writes between two versions had been lost.
pub fn with_one_stale_page(before: [u8], after: [u8]) -> List<List<u8>> {
  var files = List<List<u8>>()
  for start in 0..before.size by page_size {
    stale = concat([after[..start], before[start..start + page_size], after[start + page_size..]])
    if stale != after { files.push(stale) }
  }

  files
}
