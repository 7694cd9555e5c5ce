// Decides which of the nodes that a transaction has read stay in memory. It holds them as they are
// in the file, and grows so that there are at most two reads for each page that's used.
import lru { Lru }
import ./page { Node, PageNumber }

const initial_size = 4096

pub type NodeCache { nodes: Lru<PageNumber, Frozen<Node>>, already_read: Set<PageNumber> = Set() }
  claim lru.is_well_formed(@nodes)

pub spec fn NodeCache.node_of(self, page: PageNumber) -> Frozen<Node>? {
  lru.value_of(@nodes, page)
}

pub fn NodeCache.new(size: Int = initial_size) -> NodeCache {
  claim every page: PageNumber { result.node_of(page) is none }

  NodeCache { nodes: Lru.new(size, 0) }
}

pub fn NodeCache.get(edit self, page: PageNumber) -> Frozen<Node>? {
  claim result is none or result == (old self).node_of(page)
  claim every other: PageNumber {
    @node_of(other) is none or @node_of(other) == (old self).node_of(other)
  }

  @nodes.get(page)
}

// Notes that a node had to be read from the file, and keeps it if that's likely to pay.
pub fn NodeCache.note_read(edit self, page: PageNumber, node: Frozen<Node>) {
  claim every other: PageNumber {
    @node_of(other) is none
      or @node_of(other) == (old self).node_of(other)
      or (other == page and @node_of(other) == node)
  }

  if @already_read.has(page) {
    // A batch may go round more pages than the cache holds, and would then never find one there.
    @nodes.raise_max_entries(@nodes.size() + 1)
  } else {
    @already_read.add(page)

    // One `best` reads thousands of leaves with limits, and keeping them would add half to its
    // time.
    if node.value is :leaf(_) and node.has_limits() { return }
  }

  _ = @nodes.put(page, node, 0)
}
