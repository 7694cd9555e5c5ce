// Which subtree is in which page. Only claims use this module.
import ./page { Child, Header, Node, PageNumber }
import ./subtree { Subtree }
import ./tree { Tree }

pub spec type Role =
  | unused      // It's the header, or is free.
  | loose       // It has a subtree, and no page refers to it, as with a root.
  | under(Int)  // It has a subtree, and only the branch in this page refers to it.

pub spec data Slot { role: Role, subtree: Subtree }

// There's a slot for each page.
pub spec data Layout { slots: List<Slot> }

// What a book's file holds.
pub spec data Contents { header: Header, layout: Layout }

pub spec fn Layout.slot(self, page: Int) -> Slot {
  @slots.get(page) else Slot { role: :unused, subtree: Subtree { node: :leaf([]), below: [] } }
}

pub spec fn Layout.has_subtree(self, page: Int) -> Bool { @slot(page).role is :loose | :under(_) }

pub spec fn children_of(node: Node) -> [Child] {
  match node {
    :leaf(_) => []
    :branch(children) => children
  }
}

pub spec fn Layout.row(self, children: [Child]) -> [Subtree] {
  children.map(child => @slot(child.page).subtree)
}

// The node needn't be in a page itself.
pub spec fn Layout.subtree_of(self, node: Node) -> Subtree {
  Subtree { node, below: @row(children_of(node)) }
}

pub spec fn Layout.has_all(self, children: [Child]) -> Bool {
  every child in children { @has_subtree(child.page) }
}

pub spec fn Layout.is_sound_below(self, node: Node, tree: Tree) -> Bool {
  @has_all(children_of(node)) and @subtree_of(node).is_sound(tree)
}

// Each page's subtree is made of its children's.
pub spec fn Layout.is_consistent(self) -> Bool {
  opaque
  every page in 0..@slots.size {
    if @has_subtree(page) { @is_linked(page) }
  }
}

pub spec fn Layout.is_linked(self, page: Int) -> Bool {
  subtree = @slot(page).subtree
  children = children_of(subtree.node)
  subtree.below == @row(children)
    and every child in children { @slot(child.page).role == :under(page) }
}

pub proof fn page_is_linked(layout: Layout, page: Int) {
  claim if layout.is_consistent() and layout.has_subtree(page) { layout.is_linked(page) }

  unfold layout.is_consistent()
}
