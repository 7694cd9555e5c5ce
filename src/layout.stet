// Which subtree is in which page. Only claims use this module.
//
// To change a node, code opens its page, which lets go of its children, and later closes a page
// over them again. Only a page that nothing refers to can be opened, so no other subtree is
// affected.
part proofs/layout

import ./page { Child, Header, Node, Page, PageNumber }
import ./pager
import ./subtree { Subtree }
import ./tree { Tree }

pub spec type Role =
  | unused      // It's the header, or is free.
  | open        // Its node has been taken out to be changed.
  | loose       // It has a subtree, and no page refers to it, as with a root.
  | under(Int)  // It has a subtree, and only the branch in this page refers to it.

pub spec data Slot { role: Role, subtree: Subtree }

// There's a slot for each page.
pub spec data Layout { slots: List<Slot> }

// What a book's file holds.
pub spec data Contents { header: Header, layout: Layout, free_list: List<PageNumber> }

// It has that page at that number.
pub spec fn Contents.says(self, number: PageNumber, page: Page) -> Bool {
  match page {
    :header(header) => number == pager.header_page and header == @header
    :node(node) =>
      @layout.slot(number).role is not :unused and node == @layout.slot(number).subtree.node
    :free(next) => any k in 0..@free_list.size {
      @free_list[k] == number and next == @free_list.get(k + 1)
    }
  }
}

// It has no other page at that number.
pub spec fn Contents.allows(self, number: PageNumber, page: Page) -> Bool {
  every other: Page { other == page or not @says(number, other) }
}

pub spec fn Layout.slot(self, page: Int) -> Slot {
  @slots.get(page) else Slot { role: :unused, subtree: Subtree { node: :leaf([]), below: [] } }
}

pub spec fn Layout.has_subtree(self, page: Int) -> Bool { @slot(page).role is :loose | :under(_) }

pub spec fn children_of(node: Node) -> [Child] {
  match node {
    :leaf(_) => []
    :branch(children) => children
  }
}

pub spec fn Layout.row(self, children: [Child]) -> [Subtree] {
  children.map(child => @slot(child.page).subtree)
}

// The node needn't be in a page itself.
pub spec fn Layout.subtree_of(self, node: Node) -> Subtree {
  Subtree { node, below: @row(children_of(node)) }
}

pub spec fn Layout.has_all(self, children: [Child]) -> Bool {
  every child in children { @has_subtree(child.page) }
}

pub spec fn Layout.is_sound_below(self, node: Node, tree: Tree) -> Bool {
  @has_all(children_of(node)) and @subtree_of(node).is_sound(tree)
}

// Each page's subtree is made of its children's.
pub spec fn Layout.is_consistent(self) -> Bool {
  opaque
  every page: PageNumber {
    if @has_subtree(page) { @is_linked(page) }
  }
}

pub spec fn Layout.is_linked(self, page: Int) -> Bool {
  subtree = @slot(page).subtree
  children = children_of(subtree.node)
  subtree.below == @row(children)
    and every child in children { @slot(child.page).role == :under(page) }
}

pub spec fn refers_to(children: [Child], page: Int) -> Bool {
  any child in children { child.page == page }
}

pub spec fn Layout.are_loose(self, children: [Child]) -> Bool {
  every child in children { @slot(child.page).role is :loose }
}

// Code has this page to itself.
pub spec fn Layout.is_held(self, page: Int) -> Bool { @slot(page).role is :open | :loose }

// Some code was given the pages of `given`, and handed back those of `returned`. It left alone
// every other page that was held.
pub spec fn Layout.keeps(self, before: Layout, given: [Child], returned: [Child]) -> Bool {
  every page: PageNumber {
    if before.is_held(page) and not refers_to(given, page) {
      @slot(page) == before.slot(page) and not refers_to(returned, page)
    }
  }
}

// `left` is what the page holds while it's open.
pub spec fn Layout.opened(self, page: PageNumber, left: Node) -> Layout {
  opaque

  claim if @has_subtree(page) {
    result.is_opened(self, page) and result.slot(page).subtree.node == left
  }

  open = Slot { role: :open, subtree: Subtree { node: left, below: [] } }
  Layout {
    slots: range_list(0, @slots.size)
      .map(other => if other == page { open } else { @let_go(page, other) }),
  }
}

pub spec fn Layout.is_opened(self, before: Layout, page: PageNumber) -> Bool {
  @slot(page).role is :open
    and every other: PageNumber { other == page or @slot(other) == before.let_go(page, other) }
}

// The page was opened, and this node of its has loose children that make the same subtree.
pub spec fn Layout.has_taken_out(self, before: Layout, page: PageNumber, node: Node) -> Bool {
  @is_opened(before, page)
    and @subtree_of(node) == before.slot(page).subtree
    and every child in children_of(node) { before.slot(child.page).role == :under(page) }
}

// Another page's slot, once this page no longer refers to it.
pub spec fn Layout.let_go(self, page: PageNumber, other: Int) -> Slot {
  slot = @slot(other)
  if slot.role == :under(page) { Slot { ..slot, role: :loose } } else { slot }
}

pub spec fn Layout.closed(self, page: PageNumber, node: Node) -> Layout {
  opaque

  claim if @are_loose(children_of(node)) { result.is_closed(self, page, node) }

  Layout {
    slots: range_list(0, max(@slots.size, page + 1)).map(other => @closed_slot(page, node, other)),
  }
}

pub spec fn Layout.is_closed(self, before: Layout, page: PageNumber, node: Node) -> Bool {
  every other: PageNumber { @slot(other) == before.closed_slot(page, node, other) }
}

pub spec fn Layout.closed_slot(self, page: PageNumber, node: Node, other: Int) -> Slot {
  if other == page { return Slot { role: :loose, subtree: @subtree_of(node) } }
  if refers_to(children_of(node), other) {
    Slot { ..@slot(other), role: :under(page) }
  } else {
    @slot(other)
  }
}

pub spec fn Layout.freed(self, page: PageNumber) -> Layout {
  opaque

  claim result.is_freed(self, page)

  if page >= @slots.size { return self }
  Layout { slots: @slots.with_item_at(page, Slot { ..@slot(page), role: :unused }) }
}

pub spec fn Layout.is_freed(self, before: Layout, page: PageNumber) -> Bool {
  every other: PageNumber {
    @slot(other)
      == if other == page {
        Slot { ..before.slot(page), role: :unused }
      } else {
        before.slot(other)
      }
  }
}
