// How a transaction's cache and changes are tied to its layout.
part of pager

spec fn is_cache_of(cache: NodeCache, saved: Layout) -> Bool {
  every page: PageNumber {
    if saved.slot(page).role is not :unused and cache.node_of(page) is some(node) {
      node.value == saved.slot(page).subtree.node
    }
  }
}

// Each page that's in use has its changed node, or else the one that was saved.
spec fn is_laid_over(changed: Map<PageNumber, Frozen<Node>>, saved: Layout, now: Layout) -> Bool {
  every page: PageNumber {
    if now.slot(page).role is not :unused {
      match changed.get(page) {
        some(node) => node.value == now.slot(page).subtree.node
        none => {
          saved.slot(page).role is not :unused
            and saved.slot(page).subtree.node == now.slot(page).subtree.node
        }
      }
    } else {
      not changed.has(page)
    }
  }
}

// No page is free twice, or is both free and in use.
spec fn accounts_for_pages(
  header: Header,
  now: Layout,
  free_list: [PageNumber],
  freed: [PageNumber],
) -> Bool {
  header.first_free == free_list.first()
    and header.page_count > header_page
    and (every page: PageNumber {
      header_page < page < header.page_count or now.slot(page).role is :unused
    })
    and are_spare(free_list, header, now)
    and are_spare(freed, header, now)
    and every page in freed { not free_list.has(page) }
}

spec fn are_spare(pages: [PageNumber], header: Header, now: Layout) -> Bool {
  every k in 0..pages.size {
    is_spare(pages[k], header, now) and every i in 0..k { pages[i] != pages[k] }
  }
}

spec fn is_spare(page: PageNumber, header: Header, now: Layout) -> Bool {
  header_page < page < header.page_count and now.slot(page).role is :unused
}

spec fn is_rest_of(rest: [PageNumber], whole: [PageNumber]) -> Bool {
  rest.size <= whole.size and rest == whole[whole.size - rest.size..]
}

spec fn nothing() -> Contents {
  header = Header { capacity: Capacity {}, page_count: 0, first_free: none, next_offer: 1 }
  Contents { header, layout: Layout { slots: [] }, free_list: [] }
}

// The first `count` freed pages each have an image that leads on to the one that was freed before.
spec fn links_freed(
  images: Images,
  freed: [PageNumber],
  count: Int,
  first_free: PageNumber?,
) -> Bool {
  0 <= count <= freed.size and every k in 0..count {
    images.get(freed[k]) is some(image)
      and is_image_of(image, :free(if k == 0 { first_free } else { freed[k - 1] }))
  }
}

spec fn has_nodes(images: Images, changed: Map<PageNumber, Frozen<Node>>) -> Bool {
  every page, node in changed {
    images.get(page) is some(image) and is_image_of(image, :node(node.value))
  }
}

proof fn free_list_grows(
  header: Header,
  now: Layout,
  free_list: [PageNumber],
  freed: [PageNumber],
  after: Contents,
) {
  require accounts_for_pages(header, now, free_list, freed),
    after.free_list == freed.reversed() + free_list
  require after.header == Header { ..header, first_free: freed.last() else header.first_free }
  claim accounts_for_pages(after.header, now, after.free_list, [])
}

proof fn free_page_is_saved(
  images: Images,
  saved: Contents,
  free_list: [PageNumber],
  freed: [PageNumber],
  after: [PageNumber],
  k: Int,
) {
  require links_freed(images, freed, freed.size, free_list.first()),
    is_rest_of(free_list, saved.free_list)
  require after == freed.reversed() + free_list, 0 <= k < after.size
  require every page in free_list { not images.has(page) }
  claim will_hold(saved, images, after[k], :free(after.get(k + 1)))
}
