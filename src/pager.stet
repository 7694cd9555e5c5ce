// One transaction's view of a book's nodes. What it changes stays in memory until `commit`, so
// dropping it leaves the book as it was.
part proofs/pager

import io
import ./journal { Images }
import ./layout { Contents, Layout, children_of }
import ./node_cache { NodeCache }
import ./offer { OfferNumber }
import ./page {
  Capacity, Child, Damaged, Header, Mismatch, Node, Page, PageNumber, Roots, is_image_of, page_size,
}
import ./page_file { PageFile }
import ./queue { Access }

pub const header_page = 0
const wrong_count = Damaged { page: header_page, flaw: :wrong_count }

pub type Pager {
  file: PageFile,
  pub readonly header: Header,
  cache: NodeCache,
  changed: Map<PageNumber, Frozen<Node>> = Map(),
  freed: List<PageNumber> = [],  // These join the file's free list at the commit.

  // The rest is only for proofs, which can't know what a file holds. So `open` is told what to
  // expect, and claims are about any Contents at all, for as long as each read has agreed with it.
  expected: ProofOnly<Contents>,
  free_list: ProofOnly<List<PageNumber>>,  // What's left of the file's.
  pub readonly is_as_expected: ProofOnly<Bool>,
  pub readonly layout: ProofOnly<Layout>,  // As this transaction has changed it.
}
  claim if @is_as_expected { @layout.is_consistent() }
  claim if @is_as_expected { is_cache_of(@cache, @expected.layout) }
  claim if @is_as_expected { is_laid_over(@changed, @expected.layout, @layout) }
  claim if @is_as_expected { accounts_for_pages(@header, @layout, @free_list, @freed) }
  claim is_rest_of(@free_list, @expected.free_list)

  // Nothing but a page that differs from the expected one ends the claims' cover.
  claim every pub method {
    identical(@expected, old @expected)
      and (@is_as_expected
        or not old @is_as_expected
        or any page_file.PageFile.read(_, number) returned page {
          not @expected.allows(number, page)
        })
  }

// `create` and `commit` leave every book so.
pub spec fn is_well_formed(saved: Contents) -> Bool {
  saved.layout.is_consistent()
    and accounts_for_pages(saved.header, saved.layout, saved.free_list, [])
}

// A read that wasn't as expected is never forgotten, no offer's number was taken, and no root
// was added.
pub spec fn Pager.goes_on_from(self, before: Pager) -> Bool {
  @header.next_offer == before.header.next_offer
    and @header.limited == before.header.limited
    and (before.is_as_expected or not @is_as_expected)
}

pub spec fn Pager.has_only_read(self, before: Pager) -> Bool {
  @goes_on_from(before) and identical(@layout, before.layout)
}

// Expects nothing, so the claims say nothing. A caller that needs none of them can leave it at
// that.
pub fn unknown() -> ProofOnly<Contents?> { proof_only(none) }

// Creates a book with these nodes in the pages after its header.
pub fn create(folder: Path, capacity: Capacity, nodes: [Node]) {
  header = Header { capacity, page_count: 1 + nodes.size, first_free: none, next_offer: 1 }
  page_file.create(folder, [Page.header(header)] + nodes.map(node => Page.node(node)))
}

pub fn open(folder: Path, access: Access, expected: ProofOnly<Contents?> = unknown()) -> Pager {
  spec saved = expected else nothing()
  claim if succeeds {
    identical(result.layout, saved.layout)
      and result.is_as_expected == (is_well_formed(saved) and result.header == saved.header)
  }

  file = page_file.open(folder, access)
  :header(header) = file.read(header_page)
    else fail Damaged { page: header_page, flaw: :wrong_kind }
  Pager {
    file,
    header,
    cache: NodeCache.new(),
    expected: proof_only(saved),
    free_list: proof_only(saved.free_list),
    is_as_expected: proof_only(is_well_formed(saved) and saved.header == header),
    layout: proof_only(saved.layout),
  }
}

fn Pager.read(edit self, number: PageNumber) -> Page {
  page = @file.read(number)
  @is_as_expected = proof_only(@is_as_expected and @expected.allows(number, page))
  page
}

pub fn Pager.node(edit self, page: PageNumber) -> Frozen<Node> {
  claim @has_only_read(old self)
  claim if succeeds and @is_as_expected and @layout.slot(page).role is not :unused {
    result.value == @layout.slot(page).subtree.node
  }

  claim if succeeds and @is_as_expected and @layout.has_subtree(page) {
    @layout.has_all(children_of(result.value))
      and @layout.subtree_of(result.value) == @layout.slot(page).subtree
  }

  if @changed.get(page) is some(node) { return node }
  if @cache.get(page) is some(node) { return node }

  node = Frozen.of(@read_node(page))
  prove @expected.layout.slot(page).role is :unused
    or @expected.says(page, :node(@expected.layout.slot(page).subtree.node))
  @cache.note_read(page, node)
  node
}

// Fails if the page has no node, or has one that no change could have saved.
fn Pager.read_node(edit self, page: PageNumber) -> Node {
  :node(stored) = @read(page) else fail Damaged { page, flaw: :wrong_kind }
  if not stored.has_possible_count(@header.capacity) { fail Damaged { page, flaw: :unbalanced } }
  if stored.is_mixed() { fail Damaged { page, flaw: :mixed } }
  stored
}

// Follows a branch to one of its children. The page has to start with the offer that the branch
// records, so it's not empty, and isn't one that was left from another part of the book.
pub fn Pager.child(edit self, child: Child) -> Frozen<Node> {
  claim @has_only_read(old self)
  claim if succeeds and @is_as_expected and @layout.has_subtree(child.page) {
    @layout.has_all(children_of(result.value))
      and @layout.subtree_of(result.value) == @layout.slot(child.page).subtree
  }

  node = @node(child.page)
  if node.first_offer() != child.first { fail Mismatch {} }
  node
}

// Returns a root's node to be changed. Its page then has to be written.
pub fn Pager.take_root(edit self, page: PageNumber) -> Node {
  proved require if @is_as_expected { @layout.slot(page).role is :loose }
  claim @goes_on_from(old self)
  claim if succeeds and @is_as_expected { @layout.has_taken_out(old @layout, page, result) }

  @open_page(page, @node(page))
}

// Returns a child's node to be changed. Its page then has to be written or freed.
pub fn Pager.take_child(edit self, child: Child) -> Node {
  proved require if @is_as_expected { @layout.slot(child.page).role is :loose }
  claim @goes_on_from(old self)
  claim if succeeds and @is_as_expected { @layout.has_taken_out(old @layout, child.page, result) }

  @open_page(child.page, @child(child))
}

// A node that this transaction has already changed is moved out, which saves a batch from copying
// it for each change. Its page holds an empty leaf until it's written or freed.
fn Pager.open_page(edit self, page: PageNumber, take node: Frozen<Node>) -> Node {
  proved require if @is_as_expected {
    @layout.slot(page).role is :loose and node.value == @layout.slot(page).subtree.node
  }

  claim @goes_on_from(old self)
  claim if @is_as_expected { @layout.has_taken_out(old @layout, page, result) }

  spec left: Node = if @changed.has(page) { :leaf([]) } else { node.value }
  proof if @is_as_expected {
    layout.opening_is_consistent(@layout, @layout.opened(page, left), page)
  }

  @layout = proof_only(@layout.opened(page, left))
  if edit @changed.get(page) is some(held) { held = Frozen.of(Node.leaf([])) }
  node.into_owned()
}

// Puts a node in a page whose own was taken out.
pub fn Pager.write(edit self, page: PageNumber, take node: Node) {
  proved require if @is_as_expected {
    @layout.slot(page).role is :open and @layout.are_loose(children_of(node))
  }

  claim @goes_on_from(old self)
  claim if succeeds and @is_as_expected { @layout.is_closed(old @layout, page, node) }

  is_new = @node(page).value != node
  proof if @is_as_expected {
    layout.closing_is_consistent(@layout, @layout.closed(page, node), page, node)
  }

  @layout = proof_only(@layout.closed(page, node))
  if is_new { @changed[page] = Frozen.of(node) }
}

// Puts a node in a free page. The file grows only if it has none.
pub fn Pager.allocate(edit self, take node: Node) -> PageNumber {
  proved require if @is_as_expected { @layout.are_loose(children_of(node)) }
  claim @goes_on_from(old self)
  claim if succeeds and @is_as_expected {
    (old @layout).slot(result).role is :unused and @layout.is_closed(old @layout, result, node)
  }

  // Even in a damaged book, it overwrites no node of this transaction's or of the file's.
  claim if succeeds { not (old @changed).has(result) }
  claim if succeeds {
    (old @freed).has(result)
      or page_file.PageFile.read(_, result) returned :free(_)
      or any io.File.size returned size { size <= result * page_size }
  }

  page = @take_unused_page()
  if @changed.has(page) { fail Damaged { page, flaw: :used_twice } }
  proof if @is_as_expected {
    layout.closing_is_consistent(@layout, @layout.closed(page, node), page, node)
  }

  @layout = proof_only(@layout.closed(page, node))
  @changed[page] = Frozen.of(node)
  page
}

fn Pager.take_unused_page(edit self) -> PageNumber {
  claim @goes_on_from(old self) and identical(@layout, old @layout)
  claim if succeeds and @is_as_expected {
    is_spare(result, @header, @layout) and not @freed.has(result) and not @free_list.has(result)
  }

  if @freed.pop() is some(page) { return page }
  if @header.first_free is some(page) {
    next = @next_free(page)
    prove if @is_as_expected {
      @expected.says(page, :free(@free_list.get(1))) and next == @free_list.get(1)
    }

    @free_list = proof_only(@free_list[min(1, @free_list.size)..])
    @header.first_free = next
    return page
  }

  @check_page_count()
  @header.page_count = PageNumber.of(@header.page_count + 1) else fail wrong_count
  @header.page_count - 1
}

// Fails if the file has more pages than its header counts, as when the header is out of date.
pub fn Pager.check_page_count(self) {
  if @file.size() > @header.page_count * page_size { fail wrong_count }
}

// Fails if a page that the header would give out next is already in use.
pub fn Pager.check_unused_pages(edit self) {
  claim @has_only_read(old self)

  @check_page_count()
  if @header.first_free is some(page) { _ = @next_free(page) }
}

// Returns the page that follows this one in the file's free list.
pub fn Pager.next_free(edit self, page: PageNumber) -> PageNumber? {
  :free(next) = @read(page) else fail Damaged { page, flaw: :wrong_kind }
  next
}

pub fn Pager.free(edit self, page: PageNumber) {
  proved require if @is_as_expected { @layout.slot(page).role is :open }
  claim @goes_on_from(old self)
  claim @layout.is_freed(old @layout, page)

  @layout = proof_only(@layout.freed(page))
  _ = @changed.swap_remove(page)
  @freed.push(page)
}

// A number is never given out again, even after its offer is withdrawn.
pub fn Pager.take_offer_number(edit self) -> OfferNumber {
  claim if succeeds {
    result == old @header.next_offer and @header.next_offer == result + 1
  }

  claim if fails {
    old @header.next_offer == Int.max_value() and @header == old @header
  }

  claim identical(@layout, old @layout) and @is_as_expected == old @is_as_expected
  claim @header.limited == old @header.limited

  @header.next_offer = @header.next_offer.checked_add(1) else fail wrong_count
  @header.next_offer - 1
}

pub fn Pager.record_limited(edit self, roots: Roots) {
  claim @header == Header { ..old @header, limited: roots }
  claim identical(@layout, old @layout) and @is_as_expected == old @is_as_expected

  @header.limited = roots
}

pub fn Pager.commit(take self) {
  claim before page_file.PageFile.commit(_, images) { not @is_as_expected or @is_saved_by(images) }

  images = @images()
  (take @file).commit(images)
}

// What the file is to hold after the commit.
pub spec fn Pager.contents(self) -> Contents {
  header = Header { ..@header, first_free: @freed.last() else @header.first_free }
  Contents { header, layout: @layout, free_list: @freed.reversed() + @free_list }
}

// Laying these images over the file gives it the transaction's contents, which the next can expect.
pub spec fn Pager.is_saved_by(self, images: Images) -> Bool {
  is_well_formed(@contents()) and every number: PageNumber {
    every page: Page {
      not @contents().says(number, page) or will_hold(@expected, images, number, page)
    }
  }
}

spec fn will_hold(saved: Contents, images: Images, number: PageNumber, page: Page) -> Bool {
  if images.get(number) is some(image) {
    is_image_of(image, page)
  } else {
    saved.says(number, page)
  }
}

fn Pager.images(self) -> Images {
  claim if @is_as_expected { @is_saved_by(result) }

  var images: Images = Map(), header = @header
  for page, node in @changed {
    invariant every number, changed in @changed {
      _rest.has(number)
        or (images.get(number) is some(image) and is_image_of(image, :node(changed.value)))
    }

    invariant every number: PageNumber { @changed.has(number) or not images.has(number) }

    images[page] = Page.node(node.value).image(page)
  }

  for done, page in @freed {
    invariant header
      == Header { ..@header, first_free: @freed[..done].last() else @header.first_free }
    invariant every number: PageNumber {
      @changed.has(number) or @freed.has(number) or not images.has(number)
    }

    invariant if @is_as_expected {
      has_nodes(images, @changed) and links_freed(images, @freed, done, @header.first_free)
    }

    images[page] = Page.free(header.first_free).image(page)
    header.first_free = page
  }

  images[header_page] = Page.header(header).image(header_page)
  spec after = @contents()
  proof if @is_as_expected {
    free_list_grows(@header, @layout, @free_list, @freed, after)
    prove has_nodes(images, @changed)
      and links_freed(images, @freed, @freed.size, @header.first_free)
    prove every page in @free_list { not images.has(page) }
    prove every k in 0..after.free_list.size {
      will_hold(@expected, images, after.free_list[k], :free(after.free_list.get(k + 1)))
    } by {
      free_page_is_saved(images, @expected, @free_list, @freed, after.free_list, k)
    }

    prove every number: PageNumber {
      @layout.slot(number).role is :unused
        or will_hold(@expected, images, number, :node(@layout.slot(number).subtree.node))
    }
  }

  images
}
