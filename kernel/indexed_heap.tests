import random

test "nodes come out in order of their keys" {
  var heap = IndexedHeap<Int>.new(), order = List<u32>()
  for id, key in [30, 10, 40, 20] { heap.insert(Node { key, id: u32(id) }) }
  heap.update(Node { key: 50, id: 1 })
  heap.remove(0)
  while heap.least() is some(node) {
    order.push(node.id)
    heap.remove(node.id)
  }

  expect order == [3, 2, 1]
}

// A seed drives this, since a generated list of steps is too short to make a deep heap.
test "the least node is the one that a search finds" (seed: u32) {
  var rng = random.new(seed), heap = IndexedHeap<Int>.new(), model = Map<u32, Int>()
  for _ in 0..400 {
    node = Node { key: rng.below(50), id: u32(rng.below(40)) }
    if not model.has(node.id) {
      heap.insert(node)
      model[node.id] = node.key
    } else if rng.below(2) == 0 {
      heap.update(node)
      model[node.id] = node.key
    } else {
      heap.remove(node.id)
      _ = model.swap_remove(node.id)
    }

    expect heap.least()?.key == model.values().min()
    if heap.least() is some(first) { expect model.get(first.id) == first.key }
  }
}
