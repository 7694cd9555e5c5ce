// Why opening, closing or freeing a page keeps a layout consistent.
part of layout

pub proof fn page_is_linked(layout: Layout, page: PageNumber) {
  claim if layout.is_consistent() and layout.has_subtree(page) { layout.is_linked(page) }
}

pub proof fn opening_is_consistent(before: Layout, after: Layout, page: PageNumber) {
  require before.is_consistent(), before.slot(page).role is :loose, after.is_opened(before, page)
  claim after.is_consistent()
}

pub proof fn closing_is_consistent(before: Layout, after: Layout, page: PageNumber, node: Node) {
  require before.is_consistent(), not before.has_subtree(page), before.are_loose(children_of(node))
  require after.is_closed(before, page, node)
  claim after.is_consistent()
}

pub proof fn freeing_is_consistent(before: Layout, after: Layout, page: PageNumber) {
  require before.is_consistent(), before.slot(page).role is :open, after.is_freed(before, page)
  claim after.is_consistent()
}
