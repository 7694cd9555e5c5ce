// One transaction's view of a book's nodes. What it changes stays in memory until `commit`, so
// dropping it leaves the book as it was.
import lru { Lru }
import ./journal { Images }
import ./layout { Contents, Layout, children_of }
import ./offer { OfferNumber }
import ./page { Capacity, Child, Damaged, Header, Mismatch, Node, Page, PageNumber }
import ./page_file { Access, PageFile }

pub const header_page = 0
const cached_nodes = 4096

pub type Pager {
  file: PageFile,
  pub readonly header: Header,
  cache: Lru<PageNumber, Frozen<Node>>,  // Nodes as they are in the file.
  changed: Map<PageNumber, Frozen<Node>> = Map(),
  freed: List<PageNumber> = [],  // These join the file's free list at the commit.

  // The rest is only for proofs, which can't know what a file holds. So `open` is told what to
  // expect, and claims are about any Contents at all, for as long as each read has agreed with it.
  expected: ProofOnly<Layout>,
  free_list: ProofOnly<List<PageNumber>>,  // What's left of the file's.
  pub readonly is_as_expected: ProofOnly<Bool>,
  pub readonly layout: ProofOnly<Layout>,  // As this transaction has changed it.
}
  claim lru.is_well_formed(@cache)
  claim if @is_as_expected { @layout.is_consistent() }
  claim if @is_as_expected { is_cache_of(@cache, @expected) }
  claim if @is_as_expected { is_laid_over(@changed, @expected, @layout) }
  claim if @is_as_expected { accounts_for_pages(@header, @layout, @free_list, @freed) }

spec fn is_cache_of(cache: Lru<PageNumber, Frozen<Node>>, saved: Layout) -> Bool {
  every page: PageNumber {
    if saved.slot(page).role is not :unused and lru.value_of(cache, page) is some(node) {
      node.value == saved.slot(page).subtree.node
    }
  }
}

// Each page that's in use has its changed node, or else the one that was saved.
spec fn is_laid_over(changed: Map<PageNumber, Frozen<Node>>, saved: Layout, now: Layout) -> Bool {
  every page: PageNumber {
    if now.slot(page).role is not :unused {
      match changed.get(page) {
        some(node) => node.value == now.slot(page).subtree.node
        none => {
          saved.slot(page).role is not :unused
            and saved.slot(page).subtree.node == now.slot(page).subtree.node
        }
      }
    }
  }
}

// No page is free twice, or is both free and in use.
pub spec fn accounts_for_pages(
  header: Header,
  now: Layout,
  free_list: [PageNumber],
  freed: [PageNumber],
) -> Bool {
  header.first_free == free_list.first()
    and header.page_count > header_page
    and (every page: PageNumber {
      header_page < page < header.page_count or now.slot(page).role is :unused
    })
    and are_spare(free_list, header, now)
    and are_spare(freed, header, now)
    and every page in freed { not free_list.has(page) }
}

spec fn are_spare(pages: [PageNumber], header: Header, now: Layout) -> Bool {
  every k in 0..pages.size {
    is_spare(pages[k], header, now) and every i in 0..k { pages[i] != pages[k] }
  }
}

spec fn is_spare(page: PageNumber, header: Header, now: Layout) -> Bool {
  header_page < page < header.page_count and now.slot(page).role is :unused
}

// A read that wasn't as expected is never forgotten, and no offer's number was taken.
pub spec fn Pager.goes_on_from(self, before: Pager) -> Bool {
  @header.next_offer == before.header.next_offer and (before.is_as_expected or not @is_as_expected)
}

pub spec fn Pager.has_only_read(self, before: Pager) -> Bool {
  @goes_on_from(before) and identical(@layout, before.layout)
}

pub fn unknown() -> ProofOnly<Contents?> { proof_only(none) }

// Creates a book with these nodes in the pages after its header.
pub fn create(folder: Path, capacity: Capacity, nodes: [Node]) {
  header = Header { capacity, page_count: 1 + nodes.size, first_free: none, next_offer: 1 }
  page_file.create(folder, [Page.header(header)] + nodes.map(node => Page.node(node)))
}

pub fn open(folder: Path, access: Access, expected: ProofOnly<Contents?> = unknown()) -> Pager {
  claim if succeeds and result.is_as_expected {
    expected is some(saved)
      and identical(result.layout, saved.layout)
      and result.header == saved.header
  }

  file = page_file.open(folder, access)
  :header(header) = file.read(header_page)
    else fail Damaged { page: header_page, flaw: :wrong_kind }
  Pager {
    file,
    header,
    cache: Lru.new(cached_nodes, 0),
    expected: proof_only(expected?.layout else Layout { slots: [] }),
    free_list: proof_only(expected?.free_list else []),
    is_as_expected: proof_only(
      expected is some(saved)
        and saved.header == header
        and saved.layout.is_consistent()
        and accounts_for_pages(header, saved.layout, saved.free_list, [])
    ),
    layout: proof_only(expected?.layout else Layout { slots: [] }),
  }
}

pub fn Pager.node(edit self, page: PageNumber) -> Frozen<Node> {
  claim @has_only_read(old self)
  claim if succeeds and @is_as_expected and @layout.slot(page).role is not :unused {
    result.value == @layout.slot(page).subtree.node
  }

  claim if succeeds and @is_as_expected and @layout.has_subtree(page) {
    @layout.has_all(children_of(result.value))
      and @layout.subtree_of(result.value) == @layout.slot(page).subtree
  }

  proof layout.page_is_linked(@layout, page)
  if @changed.get(page) is some(node) { return node }
  if @cache.get(page) is some(node) { return node }

  :node(stored) = @file.read(page) else fail Damaged { page, flaw: :wrong_kind }
  spec saved = @expected.slot(page)
  @is_as_expected =
    proof_only(@is_as_expected and (saved.role is :unused or stored == saved.subtree.node))
  node = Frozen.of(stored)
  _ = @cache.put(page, node, 0)
  node
}

// Follows a branch to one of its children. The page has to start with the offer that the branch
// records, so it's not empty, and isn't one that was left from another part of the book.
pub fn Pager.child(edit self, child: Child) -> Frozen<Node> {
  claim @has_only_read(old self)
  claim if succeeds and @is_as_expected and @layout.has_subtree(child.page) {
    @layout.has_all(children_of(result.value))
      and @layout.subtree_of(result.value) == @layout.slot(child.page).subtree
  }

  node = @node(child.page)
  if node.first_offer() != child.first { fail Mismatch {} }
  node
}

// Returns a root's node to be changed. Its page then has to be written.
pub fn Pager.take_root(edit self, page: PageNumber) -> Node {
  proved require if @is_as_expected { @layout.slot(page).role is :loose }
  claim @goes_on_from(old self)
  claim if succeeds and @is_as_expected { @layout.has_taken_out(old @layout, page, result) }

  @open_page(page, @node(page).value)
}

// Returns a child's node to be changed. Its page then has to be written or freed.
pub fn Pager.take_child(edit self, child: Child) -> Node {
  proved require if @is_as_expected { @layout.slot(child.page).role is :loose }
  claim @goes_on_from(old self)
  claim if succeeds and @is_as_expected { @layout.has_taken_out(old @layout, child.page, result) }

  @open_page(child.page, @child(child).value)
}

// Only proofs see a page being opened.
fn Pager.open_page(edit self, page: PageNumber, take node: Node) -> Node {
  proved require if @is_as_expected {
    @layout.slot(page).role is :loose and node == @layout.slot(page).subtree.node
  }

  claim @goes_on_from(old self)
  claim if @is_as_expected { @layout.has_taken_out(old @layout, page, result) }

  proof layout.page_is_linked(@layout, page)
  proof if @is_as_expected {
    layout.opening_is_consistent(@layout, @layout.opened(page), page)
  }

  @layout = proof_only(@layout.opened(page))
  prove @layout.row(children_of(node)) == (old @layout).row(children_of(node))
    or not @is_as_expected
  node
}

// Puts a node in a page whose own was taken out.
pub fn Pager.write(edit self, page: PageNumber, take node: Node) {
  proved require if @is_as_expected {
    @layout.slot(page).role is :open and @layout.are_loose(children_of(node))
  }

  claim @goes_on_from(old self)
  claim if succeeds and @is_as_expected { @layout.is_closed(old @layout, page, node) }

  is_new = @node(page).value != node
  proof if @is_as_expected {
    layout.closing_is_consistent(@layout, @layout.closed(page, node), page, node)
  }

  @layout = proof_only(@layout.closed(page, node))
  if is_new { @changed[page] = Frozen.of(node) }
}

// Puts a node in a free page. The file grows only if it has none.
pub fn Pager.allocate(edit self, take node: Node) -> PageNumber {
  proved require if @is_as_expected { @layout.are_loose(children_of(node)) }
  claim @goes_on_from(old self)
  claim if succeeds and @is_as_expected {
    (old @layout).slot(result).role is :unused and @layout.is_closed(old @layout, result, node)
  }

  page = @take_unused_page()
  proof if @is_as_expected {
    layout.closing_is_consistent(@layout, @layout.closed(page, node), page, node)
  }

  @layout = proof_only(@layout.closed(page, node))
  @changed[page] = Frozen.of(node)
  page
}

fn Pager.take_unused_page(edit self) -> PageNumber {
  claim @goes_on_from(old self) and identical(@layout, old @layout)
  claim if succeeds and @is_as_expected {
    is_spare(result, @header, @layout) and not @freed.has(result) and not @free_list.has(result)
  }

  if @freed.pop() is some(page) { return page }
  if @header.first_free is some(page) {
    next = @next_free(page)
    @is_as_expected = proof_only(@is_as_expected and next == @free_list.get(1))
    @free_list = proof_only(@free_list[min(1, @free_list.size)..])
    @header.first_free = next
    return page
  }

  @header.page_count += 1
  @header.page_count - 1
}

// Returns the page that follows this one in the file's free list.
pub fn Pager.next_free(self, page: PageNumber) -> PageNumber? {
  :free(next) = @file.read(page) else fail Damaged { page, flaw: :wrong_kind }
  next
}

pub fn Pager.free(edit self, page: PageNumber) {
  proved require if @is_as_expected { @layout.slot(page).role is :open }
  claim @goes_on_from(old self)
  claim @layout.is_freed(old @layout, page)

  proof if @is_as_expected {
    layout.freeing_is_consistent(@layout, @layout.freed(page), page)
  }

  @layout = proof_only(@layout.freed(page))
  _ = @changed.swap_remove(page)
  @freed.push(page)
}

// A number is never given out again, even after its offer is withdrawn.
pub fn Pager.take_offer_number(edit self) -> OfferNumber {
  claim result == old @header.next_offer and @header.next_offer == result + 1
  claim identical(@layout, old @layout) and @is_as_expected == old @is_as_expected

  @header.next_offer += 1
  @header.next_offer - 1
}

pub fn Pager.commit(take self) {
  var images: Images = Map(), header = @header
  for page, node in @changed { images[page] = Page.node(node.value).image(page) }
  for page in @freed {
    images[page] = Page.free(header.first_free).image(page)
    header.first_free = page
  }

  images[header_page] = Page.header(header).image(header_page)
  (take @file).commit(images)
}
