// A page whose bytes are damaged is never used for an answer. One that's out of date or malformed
// never crashes or hangs a command.
import server/scenarios { CommandResult, read_file_bytes, run_command, write_file }
import ../offer
import ../page
import ../samples { coaster }
import ../tonnage
import ./desk { failure, fill_leaves, prints, with_desk }

test "a damaged page gives no answer" with scenarios {
  with_desk(() => {
    var contents = read_file_bytes("desk/pages") else panic("there's a book")
    contents[page.page_size + 20] ^= 1
    write_file("desk/pages", contents)
    for words in ["best 5", "stretches", "stretches --whole", "add 1 1", "withdraw 1", "check"] {
      expect run_command("desk {words}")
        == failure(3, "the book is damaged: page 1 isn't as it was written")
    }
  })
}

test "a damaged limit gives no answer" with scenarios {
  with_desk(() => {
    _ = prints("desk add 5 5 --min 50 --max 90")
    var contents = read_file_bytes("desk/pages") else panic("there's a book")
    start = 3 * page.page_size
    at = contents[start + 6..].find(90) else panic("the page has the max")
    contents[start + 6 + at] ^= 1
    write_file("desk/pages", contents)
    for words in ["best 91", "stretches", "add 1 1 --max 1", "withdraw 5", "check"] {
      expect run_command("desk {words}")
        == failure(3, "the book is damaged: page 3 isn't as it was written")
    }
  })
}

const mismatch = "the book is damaged: its pages don't agree with each other"

// Overwrites one page of the desk with an intact one.
fn plant(number: page.PageNumber, planted: page.Page) {
  var contents = read_file_bytes("desk/pages") else panic("there's a book")
  image = planted.image(number)
  start = number * page.page_size
  contents[start..start + image.size].copy_from(image)
  write_file("desk/pages", contents)
}

test "a leaf that's left from the tree by number is reported" with scenarios {
  with_desk(() => {
    plant(1, :node(:leaf([coaster, offer.Offer { number: 2, fixed: 0, rate: 40 }])))
    for words in ["stretches", "add 1 1"] {
      expect run_command("desk {words}") == failure(3, mismatch)
    }
  })
}

test "a branch that leads to the wrong page, or round a loop, is reported" with scenarios {
  with_desk(() => {
    first = each(coaster, offer.Offer { ..coaster, number: 9 })
    child = page.Child {
      first,
      page: if first == coaster { 1 } else { 2 },
      leads_from: tonnage.zero,
    }

    plant(1, :node(:branch([child, each(child, page.Child { ..child, leads_from: none })])))
    for words in ["best 5", "stretches", "add 1 1", "withdraw 1"] {
      expect run_command("desk {words}") == failure(3, mismatch)
    }

    plant(2, :node(:branch(List.filled(2, page.Child { ..child, page: 2 }))))
    for words in ["list", "withdraw 1"] {
      expect run_command("desk {words}") == failure(3, mismatch)
    }
  })
}

test "a header that's out of date doesn't give a live offer's number to another" with scenarios {
  with_desk(() => {
    header = page.Header {
      capacity: page.Capacity {},
      page_count: 3,
      first_free: none,
      next_offer: 4,
    }

    plant(0, :header(header))
    expect run_command("desk add 1 1") == failure(3, mismatch)
  })
}

test "a header that's out of date doesn't let an addition overwrite other offers" with scenarios {
  with_desk(() => {
    fill_leaves()
    _ = prints("desk batch", "add 1 1\nwithdraw 151\n" + "add 1 1\n".repeat(75))
    before = prints("desk stretches")
    plant(0, :header(page.Header {
      capacity: page.Capacity {},
      page_count: 3,
      first_free: none,
      next_offer: 151,
    }))

    expect run_command("desk add 1 500")
      == failure(3, "the book is damaged: page 0 has a wrong count of pages or offers")
    expect prints("desk stretches") == before
  })
}

// Runs a batch, and then puts the header back as it was.
fn lose_header_of(batch: Str) {
  before = read_file_bytes("desk/pages") else panic("there's a book")
  _ = prints("desk batch", batch)
  after = read_file_bytes("desk/pages") else panic("there's a book")
  write_file("desk/pages", concat([before[..page.page_size], after[page.page_size..]]))
}

test "an old header doesn't give out a number that's live in the other section" with scenarios {
  (lost, next) = each(("add 1 1 --max 5", "add 2 2"), ("add 2 2", "add 1 1 --max 5"))
  with_desk(() => {
    _ = prints("desk add 9 9 --min 9")
    lose_header_of("{lost}\n")
    expect run_command("desk {next}") == failure(3, mismatch)
  })
}

test "a header from before the first offer with limits gives out no number" with scenarios {
  has_free_pages = each(false, true)
  with_desk(() => {
    if has_free_pages {
      fill_leaves()
      _ = prints("desk batch", "add 500 28\nwithdraw 151\nwithdraw 2\n")
    }

    lose_header_of("add 1 1 --max 5\n")
    for words in ["add 2 2", "add 2 2 --max 6", "check"] {
      expect run_command("desk {words}") is CommandResult { exit_code: 3, stdout: "", .. }
    }
  })
}
