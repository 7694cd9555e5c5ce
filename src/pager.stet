// One transaction's view of a book's nodes. What it changes stays in memory until `commit`, so
// dropping it leaves the book as it was.
import lru { Lru }
import ./journal { Images }
import ./offer { OfferNumber }
import ./page { Capacity, Child, Damaged, Header, Mismatch, Node, Page, PageNumber }
import ./page_file { Access, PageFile }

pub const header_page = 0
const cached_nodes = 4096

pub type Pager {
  file: PageFile,
  pub readonly header: Header,
  cache: Lru<PageNumber, Frozen<Node>>,  // Nodes as they are in the file.
  changed: Map<PageNumber, Frozen<Node>> = Map(),
  freed: List<PageNumber> = [],  // These join the file's free list at the commit.
}

// Creates a book with these nodes in the pages after its header.
pub fn create(folder: Path, capacity: Capacity, nodes: [Node]) {
  header = Header { capacity, page_count: 1 + nodes.size, first_free: none, next_offer: 1 }
  page_file.create(folder, [Page.header(header)] + nodes.map(node => Page.node(node)))
}

pub fn open(folder: Path, access: Access) -> Pager {
  file = page_file.open(folder, access)
  :header(header) = file.read(header_page)
    else fail Damaged { page: header_page, flaw: :wrong_kind }
  Pager { file, header, cache: Lru.new(cached_nodes, 0) }
}

pub fn Pager.node(edit self, page: PageNumber) -> Frozen<Node> {
  if @changed.get(page) is some(node) { return node }
  if @cache.get(page) is some(node) { return node }

  :node(stored) = @file.read(page) else fail Damaged { page, flaw: :wrong_kind }
  node = Frozen.of(stored)
  _ = @cache.put(page, node, 0)
  node
}

// Follows a branch to one of its children. The page has to start with the offer that the branch
// records, so it's not empty, and isn't one that was left from another part of the book.
pub fn Pager.child(edit self, child: Child) -> Frozen<Node> {
  node = @node(child.page)
  if node.first_offer() != child.first { fail Mismatch {} }
  node
}

// Puts a node in a page that's in use.
pub fn Pager.write(edit self, page: PageNumber, take node: Node) {
  if @node(page).value != node { @changed[page] = Frozen.of(node) }
}

// Puts a node in a free page. The file grows only if it has none.
pub fn Pager.allocate(edit self, take node: Node) -> PageNumber {
  page = @freed.pop() else @take_unused_page()
  @changed[page] = Frozen.of(node)
  page
}

fn Pager.take_unused_page(edit self) -> PageNumber {
  if @header.first_free is some(page) {
    @header.first_free = @next_free(page)
    return page
  }

  @header.page_count += 1
  @header.page_count - 1
}

// Returns the page that follows this one in the file's free list.
pub fn Pager.next_free(self, page: PageNumber) -> PageNumber? {
  :free(next) = @file.read(page) else fail Damaged { page, flaw: :wrong_kind }
  next
}

pub fn Pager.free(edit self, page: PageNumber) {
  _ = @changed.swap_remove(page)
  @freed.push(page)
}

// A number is never given out again, even after its offer is withdrawn.
pub fn Pager.take_offer_number(edit self) -> OfferNumber {
  @header.next_offer += 1
  @header.next_offer - 1
}

pub fn Pager.commit(take self) {
  var images: Images = Map(), header = @header
  for page, node in @changed { images[page] = Page.node(node.value).image(page) }
  for page in @freed {
    images[page] = Page.free(header.first_free).image(page)
    header.first_free = page
  }

  images[header_page] = Page.header(header).image(header_page)
  (take @file).commit(images)
}
