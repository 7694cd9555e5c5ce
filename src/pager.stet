// One transaction's view of a book's nodes. What it changes stays in memory until `commit`, so
// dropping it leaves the book as it was.
import lru { Lru }
import ./journal { Images }
import ./layout { Contents, Layout, children_of }
import ./offer { OfferNumber }
import ./page { Capacity, Child, Damaged, Header, Mismatch, Node, Page, PageNumber }
import ./page_file { Access, PageFile }

pub const header_page = 0
const cached_nodes = 4096

pub type Pager {
  file: PageFile,
  pub readonly header: Header,
  cache: Lru<PageNumber, Frozen<Node>>,  // Nodes as they are in the file.
  changed: Map<PageNumber, Frozen<Node>> = Map(),
  freed: List<PageNumber> = [],  // These join the file's free list at the commit.

  // The rest is only for proofs, which can't know what a file holds. So `open` is told what to
  // expect, and claims are about any Contents at all, for as long as each read has agreed with it.
  expected: ProofOnly<Layout>,
  pub readonly is_as_expected: ProofOnly<Bool>,
  pub readonly layout: ProofOnly<Layout>,  // As this transaction has changed it.
}
  claim lru.is_well_formed(@cache)
  claim if @is_as_expected { @layout.is_consistent() }
  claim if @is_as_expected { is_cache_of(@cache, @expected) }
  claim if @is_as_expected { is_laid_over(@changed, @expected, @layout) }

spec fn is_cache_of(cache: Lru<PageNumber, Frozen<Node>>, saved: Layout) -> Bool {
  every page: PageNumber {
    if saved.slot(page).role is not :unused and lru.value_of(cache, page) is some(node) {
      node.value == saved.slot(page).subtree.node
    }
  }
}

// Each page that's in use has its changed node, or else the one that was saved.
spec fn is_laid_over(changed: Map<PageNumber, Frozen<Node>>, saved: Layout, now: Layout) -> Bool {
  every page: PageNumber {
    if now.slot(page).role is not :unused {
      match changed.get(page) {
        some(node) => node.value == now.slot(page).subtree.node
        none => {
          saved.slot(page).role is not :unused
            and saved.slot(page).subtree.node == now.slot(page).subtree.node
        }
      }
    }
  }
}

pub spec fn Pager.has_only_read(self, before: Pager) -> Bool {
  identical(@layout, before.layout)
    and @header == before.header
    and (before.is_as_expected or not @is_as_expected)
}

pub fn unknown() -> ProofOnly<Contents?> { proof_only(none) }

// Creates a book with these nodes in the pages after its header.
pub fn create(folder: Path, capacity: Capacity, nodes: [Node]) {
  header = Header { capacity, page_count: 1 + nodes.size, first_free: none, next_offer: 1 }
  page_file.create(folder, [Page.header(header)] + nodes.map(node => Page.node(node)))
}

pub fn open(folder: Path, access: Access, expected: ProofOnly<Contents?> = unknown()) -> Pager {
  file = page_file.open(folder, access)
  :header(header) = file.read(header_page)
    else fail Damaged { page: header_page, flaw: :wrong_kind }
  Pager {
    file,
    header,
    cache: Lru.new(cached_nodes, 0),
    expected: proof_only(expected?.layout else Layout { slots: [] }),
    is_as_expected: proof_only(
      expected is some(saved) and saved.header == header and saved.layout.is_consistent()
    ),
    layout: proof_only(expected?.layout else Layout { slots: [] }),
  }
}

pub fn Pager.node(edit self, page: PageNumber) -> Frozen<Node> {
  claim @has_only_read(old self)
  claim if succeeds and @is_as_expected and @layout.slot(page).role is not :unused {
    result.value == @layout.slot(page).subtree.node
  }

  if @changed.get(page) is some(node) { return node }
  if @cache.get(page) is some(node) { return node }

  :node(stored) = @file.read(page) else fail Damaged { page, flaw: :wrong_kind }
  spec saved = @expected.slot(page)
  @is_as_expected =
    proof_only(@is_as_expected and (saved.role is :unused or stored == saved.subtree.node))
  node = Frozen.of(stored)
  _ = @cache.put(page, node, 0)
  node
}

// Follows a branch to one of its children. The page has to start with the offer that the branch
// records, so it's not empty, and isn't one that was left from another part of the book.
pub fn Pager.child(edit self, child: Child) -> Frozen<Node> {
  claim @has_only_read(old self)
  claim if succeeds and @is_as_expected and @layout.has_subtree(child.page) {
    @layout.has_all(children_of(result.value))
      and @layout.subtree_of(result.value) == @layout.slot(child.page).subtree
  }

  proof layout.page_is_linked(@layout, child.page)
  node = @node(child.page)
  if node.first_offer() != child.first { fail Mismatch {} }
  node
}

// Puts a node in a page that's in use.
pub fn Pager.write(edit self, page: PageNumber, take node: Node) {
  @is_as_expected = proof_only(false)  // Proofs don't follow a change yet.
  if @node(page).value != node { @changed[page] = Frozen.of(node) }
}

// Puts a node in a free page. The file grows only if it has none.
pub fn Pager.allocate(edit self, take node: Node) -> PageNumber {
  claim not @is_as_expected

  @is_as_expected = proof_only(false)
  page = @freed.pop() else @take_unused_page()
  @changed[page] = Frozen.of(node)
  page
}

fn Pager.take_unused_page(edit self) -> PageNumber {
  if @header.first_free is some(page) {
    @header.first_free = @next_free(page)
    return page
  }

  @header.page_count += 1
  @header.page_count - 1
}

// Returns the page that follows this one in the file's free list.
pub fn Pager.next_free(self, page: PageNumber) -> PageNumber? {
  :free(next) = @file.read(page) else fail Damaged { page, flaw: :wrong_kind }
  next
}

pub fn Pager.free(edit self, page: PageNumber) {
  @is_as_expected = proof_only(false)
  _ = @changed.swap_remove(page)
  @freed.push(page)
}

// A number is never given out again, even after its offer is withdrawn.
pub fn Pager.take_offer_number(edit self) -> OfferNumber {
  @header.next_offer += 1
  @header.next_offer - 1
}

pub fn Pager.commit(take self) {
  var images: Images = Map(), header = @header
  for page, node in @changed { images[page] = Page.node(node.value).image(page) }
  for page in @freed {
    images[page] = Page.free(header.first_free).image(page)
    header.first_free = page
  }

  images[header_page] = Page.header(header).image(header_page)
  (take @file).commit(images)
}
