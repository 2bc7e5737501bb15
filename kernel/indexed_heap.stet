// A binary heap of keys, each of which has an id by which it can be changed or removed.
//
// Most claims are released long before they time out, so a key has to come out of the middle, which
// the prelude's Heap can't do.

pub data Node<K: Ordered + Plain> { key: K, id: u32 }

// `positions[id]` is where that node is in `nodes`. It means nothing for an id that isn't there.
pub type IndexedHeap<K: Ordered + Plain> { nodes: List<Node<K>> = [], positions: List<u32> = [] }

pub fn IndexedHeap.new() -> IndexedHeap<K> { IndexedHeap {} }

pub fn IndexedHeap.least(self) -> Node<K>? {
  proved require @is_valid()
  claim if result is some(first) { @key(first.id) == first.key }
  claim every id: u32 {
    if @key(id) is some(key) { result is some(first) and first.key <= key }
  }

  prove every i in 0..@nodes.size { @nodes[0].key <= @nodes[i].key } by { root_is_least(self, i) }

  try @nodes.first()
}

// Adds a node whose id isn't in the heap. Keep the ids small, since they index a table.
pub fn IndexedHeap.insert(edit self, node: Node<K>) {
  proved require @is_valid() and @key(node.id) is none
  claim @is_valid() and changes_only(old self, self, node.id, node.key)

  if node.id >= @positions.size { @positions.grow_to(Int(node.id) + 1, 0) }
  @nodes.push(node)
  proof pigeonhole_in_range(@nodes, each => Int(each.id), 0, 1 << 32)
  @settle(node, @nodes.size - 1)
}

// Gives an id that's in the heap another key.
pub fn IndexedHeap.update(edit self, node: Node<K>) {
  proved require @is_valid() and @key(node.id) is not none
  claim @is_valid() and changes_only(old self, self, node.id, node.key)

  @settle(node, @positions[node.id])
}

pub fn IndexedHeap.remove(edit self, id: u32) {
  proved require @is_valid() and @key(id) is not none
  claim @is_valid() and changes_only(old self, self, id, none)

  gap = @positions[id]
  last = @nodes.pop() else panic("only an id that's in the heap is removed")
  if gap < @nodes.size { @settle(last, gap) }
}

// Moves a gap in the heap up or down until the node belongs there, and fills it.
fn IndexedHeap.settle(edit self, node: Node<K>, start: Size) {
  proved require @has_gap_for(node.id, start) and @nodes.size <= 1 << 32
  claim never panics
  claim @is_valid() and @key(node.id) == node.key
  claim every id: u32 {
    id == node.id or @key(id) == (old self).key_outside(start, id)
  }

  var gap = start
  while gap > 0 and node.key < @nodes[(gap - 1) / 2].key {
    // The heap stays in order around the gap, wherever that moves.
    invariant @has_gap_for(node.id, gap)
    decreases gap

    parent = (gap - 1) / 2
    @place(@nodes[parent], gap)
    gap = parent
  }

  size = @nodes.size
  while 2 * gap + 1 < size {
    invariant @has_gap_for(node.id, gap) and size == @nodes.size
    invariant gap == 0 or @nodes[(gap - 1) / 2].key <= node.key

    decreases size - gap

    var child = 2 * gap + 1
    if child + 1 < size { child += Int(@nodes[child + 1].key < @nodes[child].key) }

    if node.key <= @nodes[child].key { break }
    @place(@nodes[child], gap)
    gap = child
  }

  @place(node, gap)
}

fn IndexedHeap.place(edit self, node: Node<K>, position: Size) {
  @nodes[position] = node
  @positions[node.id] = u32(position)
}

// An id's key, or none if it isn't in the heap.
pub spec fn IndexedHeap.key(self, id: u32) -> K? {
  position = try @positions.get(id)
  node = try @nodes.get(position)
  if node.id == id { node.key } else { none }
}

// Each node's position is recorded, and no key is less than its parent's.
pub spec fn IndexedHeap.is_valid(self) -> Bool {
  @nodes.size <= 1 << 32
    and (every i in 0..@nodes.size {
      @positions.get(@nodes[i].id) is some(position) and position == i
    })
    and every i in 1..@nodes.size { @nodes[(i - 1) / 2].key <= @nodes[i].key }
}

spec fn changes_only<K: Ordered + Plain>(
  before: IndexedHeap<K>,
  after: IndexedHeap<K>,
  id: u32,
  key: K?,
) -> Bool {
  after.key(id) == key and every other: u32 { other == id or after.key(other) == before.key(other) }
}

// The heap is valid apart from what's at `gap`, and the node `id` is nowhere else in it.
spec fn IndexedHeap.has_gap_for(self, id: u32, gap: Int) -> Bool {
  0 <= gap < @nodes.size
    and id < @positions.size
    and (every i in 0..@nodes.size {
      if i != gap {
        @nodes[i].id != id and @positions.get(@nodes[i].id) is some(position) and position == i
      }
    })
    and every i in 1..@nodes.size {
      parent = (i - 1) / 2
      if parent == gap {
        gap == 0 or @nodes[(gap - 1) / 2].key <= @nodes[i].key
      } else {
        i == gap or @nodes[parent].key <= @nodes[i].key
      }
    }
}

spec fn IndexedHeap.key_outside(self, gap: Int, id: u32) -> K? {
  if @positions.get(id) is some(position) and position == gap { none } else { @key(id) }
}

proof fn root_is_least<K: Ordered + Plain>(heap: IndexedHeap<K>, i: Int) {
  require heap.is_valid(), 0 <= i < heap.nodes.size
  claim heap.nodes[0].key <= heap.nodes[i].key
  decreases i

  if i > 0 { root_is_least(heap, (i - 1) / 2) }
}
