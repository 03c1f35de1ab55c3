// Weighted keys in order of rank. It knows nothing of what a rank means: an account ranks its
// entries for eviction, and a schedule ranks entries or owners by when they fall due.
//
// A guarantee can protect an owner's heavy entries while its light ones may still go, so a plan has
// to find the first item that's light enough. In a plain sorted map, that could mean walking past
// all of them on every insertion. This is an AVL tree whose nodes know the lightest weight below
// them, so it takes logarithmic time, as adding and removing do.

pub type Weight = Size where it > 0

pub data Item<K: Key + Owned, Rank: Ordered + Plain> { key: K, rank: Rank, weight: Weight }

pub type Queue<K: Key + Owned, Rank: Ordered + Plain> { root: Tree<K, Rank> = none }
  claim is_ordered(@root) and is_summarized(@root) and is_balanced(@root)
  claim size_of(@root) <= Size.largest()  // So no height can overflow.

type Tree<K: Key + Owned, Rank: Ordered + Plain> = Box<Node<K, Rank>>?

type Node<K: Key + Owned, Rank: Ordered + Plain> {
  item: Item<K, Rank>,
  left: Tree<K, Rank> = none,
  right: Tree<K, Rank> = none,
  height: Int = 1,
  lightest: Weight,  // The least weight in this node and those below it.
}

pub fn Queue.new() -> Queue<K, Rank> {
  claim every other: Item<K, Rank> { not result.has(other) }
  claim result.count() == 0

  Queue {}
}

// Adds an item whose rank isn't in use.
pub fn Queue.add(edit self, take item: Item<K, Rank>) {
  proved require every other: Item<K, Rank> {
    if @has(other) { other.rank != item.rank }
  }

  proved require @count() < Size.largest()
  claim @count() == (old self).count() + 1
  claim every other: Item<K, Rank> { @has(other) == ((old self).has(other) or other == old item) }

  add_to(edit @root, item)
}

// Removes the item with this rank, if there is one.
pub fn Queue.remove(edit self, rank: Rank) {
  claim @count() <= (old self).count()
  claim every other: Item<K, Rank> {
    if (old self).has(other) and other.rank == rank { @count() < (old self).count() }
  }

  claim every other: Item<K, Rank> {
    @has(other) == ((old self).has(other) and other.rank != rank)
  }

  remove_from(edit @root, rank)
}

// Returns the item with the lowest rank.
pub fn Queue.first(self) -> read Item<K, Rank>? {
  claim if result is some(found) { @has(found) }
  claim every other: Item<K, Rank> {
    if @has(other) { result is some(found) and found.rank <= other.rank }
  }

  first_in(@root)
}

// Returns the first item that comes after a rank, if one is given, and weighs at most `limit`.
pub fn Queue.find(self, after: Rank?, limit: Int) -> read Item<K, Rank>? {
  claim (result is not none) == @has_any(after, limit)
  claim if result is some(found) { @has(found) and qualifies(found, after, limit) }
  claim every other: Item<K, Rank> {
    if @has(other) and qualifies(other, after, limit) {
      result is some(found) and found.rank <= other.rank
    }
  }

  find_in(@root, after, limit)
}

// Says whether any item weighs at most `limit`, in constant time.
pub fn Queue.has_any_within(self, limit: Int) -> Bool {
  claim result == @has_any(none, limit)

  proof none_is_lighter(@root)
  proof one_is_lightest(@root)
  @root is some(node) and node.lightest <= limit
}

fn first_in<K: Key + Owned, Rank: Ordered + Plain>(tree: Tree<K, Rank>) -> read Item<K, Rank>? {
  proved require is_ordered(tree)
  claim if result is some(found) { holds(tree, found) }
  claim every other: Item<K, Rank> {
    if holds(tree, other) { result is some(found) and found.rank <= other.rank }
  }

  node = try tree
  if node.left is none { node.item } else { first_in(node.left) }
}

fn find_in<K: Key + Owned, Rank: Ordered + Plain>(
  tree: Tree<K, Rank>,
  after: Rank?,
  limit: Int,
) -> read Item<K, Rank>? {
  proved require is_ordered(tree) and is_summarized(tree)
  claim if result is some(found) { holds(tree, found) and qualifies(found, after, limit) }
  claim every other: Item<K, Rank> {
    if holds(tree, other) and qualifies(other, after, limit) {
      result is some(found) and found.rank <= other.rank
    }
  }

  node = try tree
  proof none_is_lighter(tree)
  if node.lightest > limit { return none }
  if after is some(rank) and node.item.rank <= rank { return find_in(node.right, after, limit) }

  if find_in(node.left, after, limit) is some(found) { return found }
  if node.item.weight <= limit { return node.item }
  find_in(node.right, after, limit)
}

fn add_to<K: Key + Owned, Rank: Ordered + Plain>(
  edit tree: Tree<K, Rank>,
  take item: Item<K, Rank>,
) {
  proved require is_ordered(tree) and is_summarized(tree)
  proved require every other: Item<K, Rank> {
    if holds(tree, other) { other.rank != item.rank }
  }

  proved require size_of(tree) < Size.largest()
  claim is_ordered(tree) and is_summarized(tree) and size_of(tree) == size_of(old tree) + 1
  claim if is_balanced(old tree) {
    is_balanced(tree) and 0 <= height_of(tree) - height_of(old tree) <= 1
  }

  claim every other: Item<K, Rank> {
    holds(tree, other) == (holds(old tree, other) or other == old item)
  }

  edit node = tree else {
    tree = Box.of(Node { lightest: item.weight, item })
    return
  }

  if item.rank < node.item.rank {
    add_to(edit node.left, item)
  } else {
    add_to(edit node.right, item)
  }

  rebalance(edit node)
}

fn remove_from<K: Key + Owned, Rank: Ordered + Plain>(edit tree: Tree<K, Rank>, rank: Rank) {
  proved require is_ordered(tree) and is_summarized(tree) and size_of(tree) <= Size.largest()
  claim is_ordered(tree) and is_summarized(tree) and size_of(tree) <= size_of(old tree)
  claim if is_balanced(old tree) {
    is_balanced(tree) and 0 <= height_of(old tree) - height_of(tree) <= 1
  }

  claim every other: Item<K, Rank> {
    if holds(old tree, other) and other.rank == rank { size_of(tree) < size_of(old tree) }
  }

  claim every other: Item<K, Rank> {
    holds(tree, other) == (holds(old tree, other) and other.rank != rank)
  }

  edit node = tree else return
  if rank < node.item.rank {
    remove_from(edit node.left, rank)
  } else if rank > node.item.rank {
    remove_from(edit node.right, rank)
  } else if pop_first(edit node.right) is some(next) {
    node.item = next
  } else {
    tree = node.left.take()
    return
  }

  rebalance(edit node)
}

fn pop_first<K: Key + Owned, Rank: Ordered + Plain>(edit tree: Tree<K, Rank>) -> Item<K, Rank>? {
  proved require is_ordered(tree) and is_summarized(tree) and size_of(tree) <= Size.largest()
  claim is_ordered(tree) and is_summarized(tree) and size_of(tree) == max(size_of(old tree) - 1, 0)
  claim if is_balanced(old tree) {
    is_balanced(tree) and 0 <= height_of(old tree) - height_of(tree) <= 1
  }

  claim if result is some(first) {
    every other: Item<K, Rank> {
      holds(old tree, other) == (holds(tree, other) or other == first)
        and if holds(tree, other) { first.rank < other.rank }
    }
  } else {
    tree is none and (old tree) is none
  }

  edit node = try tree
  if pop_first(edit node.left) is some(first) {
    rebalance(edit node)
    return first
  }

  rest = node.right.take()
  removed = try replace(edit tree, rest)
  take removed.item
}

// Mends a node after one of its sides has changed, and perhaps grown or shrunk by a level.
fn rebalance<K: Key + Owned, Rank: Ordered + Plain>(edit node: Box<Node<K, Rank>>) {
  spec taller = max(height_of(old node.left), height_of(old node.right))
  spec gap = taller - min(height_of(old node.left), height_of(old node.right))

  proved require is_summarized(node.left) and is_summarized(node.right)
  proved require size_of(some(node)) <= Size.largest()
  claim is_rearranged(some(old node), some(node)) and is_summarized(some(node))
  claim if is_balanced(old node.left) and is_balanced(old node.right) and gap <= 2 {
    is_balanced(some(node)) and (node.height == taller + 1 or (gap == 2 and node.height == taller))
  }

  lean = height_of(node.left) - height_of(node.right)
  if lean > 1 and edit node.left is some(left) {
    if height_of(left.right) > height_of(left.left) { rotate_left(edit left) }
    rotate_right(edit node)
  } else if lean < -1 and edit node.right is some(right) {
    if height_of(right.left) > height_of(right.right) { rotate_right(edit right) }
    rotate_left(edit node)
  } else {
    summarize(edit node)
  }
}

fn rotate_left<K: Key + Owned, Rank: Ordered + Plain>(edit node: Box<Node<K, Rank>>) {
  proved require node.right is not none and is_summarized(node.left) and is_summarized(node.right)
  proved require size_of(some(node)) <= Size.largest()
  claim is_rearranged(some(old node), some(node)) and is_summarized(some(node))

  var other = node.right.take() else never
  node.right = other.left.take()
  summarize(edit node)
  swap(edit node, edit other)
  node.left = other
  summarize(edit node)
}

fn rotate_right<K: Key + Owned, Rank: Ordered + Plain>(edit node: Box<Node<K, Rank>>) {
  proved require node.left is not none and is_summarized(node.left) and is_summarized(node.right)
  proved require size_of(some(node)) <= Size.largest()
  claim is_rearranged(some(old node), some(node)) and is_summarized(some(node))

  var other = node.left.take() else never
  node.left = other.right.take()
  summarize(edit node)
  swap(edit node, edit other)
  node.right = other
  summarize(edit node)
}

fn summarize<K: Key + Owned, Rank: Ordered + Plain>(edit node: Box<Node<K, Rank>>) {
  proved require is_summarized(node.left) and is_summarized(node.right)
  proved require size_of(some(node)) <= Size.largest()

  node.height = 1 + max(height_of(node.left), height_of(node.right))
  node.lightest = node.item.weight
  if node.left is some(left) { node.lightest = min(node.lightest, left.lightest) }
  if node.right is some(right) { node.lightest = min(node.lightest, right.lightest) }
}

fn height_of<K: Key + Owned, Rank: Ordered + Plain>(tree: Tree<K, Rank>) -> Int {
  tree?.height else 0
}

// The claims above are written in terms of these definitions.

pub spec fn Queue.has(self, item: Item<K, Rank>) -> Bool { holds(@root, item) }

pub spec fn Queue.count(self) -> Int { size_of(@root) }

pub spec fn Queue.has_any(self, after: Rank?, limit: Int) -> Bool {
  opaque
  any item: Item<K, Rank> { @has(item) and qualifies(item, after, limit) }
}

pub spec fn qualifies<K: Key + Owned, Rank: Ordered + Plain>(
  item: Item<K, Rank>,
  after: Rank?,
  limit: Int,
) -> Bool {
  item.weight <= limit and if after is some(rank) { rank < item.rank }
}

spec fn holds<K: Key + Owned, Rank: Ordered + Plain>(
  tree: Tree<K, Rank>,
  item: Item<K, Rank>,
) -> Bool {
  node = tree else return false
  node.item == item or holds(node.left, item) or holds(node.right, item)
}

spec fn is_ordered<K: Key + Owned, Rank: Ordered + Plain>(tree: Tree<K, Rank>) -> Bool {
  node = tree else return true
  is_ordered(node.left)
    and is_ordered(node.right)
    and (every other: Item<K, Rank> {
      if holds(node.left, other) { other.rank < node.item.rank }
    })
    and (every other: Item<K, Rank> {
      if holds(node.right, other) { node.item.rank < other.rank }
    })
}

// Whether two trees have the same items, and the second is in order if the first was.
spec fn is_rearranged<K: Key + Owned, Rank: Ordered + Plain>(
  before: Tree<K, Rank>,
  after: Tree<K, Rank>,
) -> Bool {
  (if is_ordered(before) { is_ordered(after) })
    and size_of(after) == size_of(before)
    and every other: Item<K, Rank> { holds(after, other) == holds(before, other) }
}

spec fn size_of<K: Key + Owned, Rank: Ordered + Plain>(tree: Tree<K, Rank>) -> Int {
  claim result >= 0

  node = tree else return 0
  1 + size_of(node.left) + size_of(node.right)
}

// Whether each node's `height` and `lightest` are right.
spec fn is_summarized<K: Key + Owned, Rank: Ordered + Plain>(tree: Tree<K, Rank>) -> Bool {
  claim if result { 0 <= height_of(tree) <= size_of(tree) }

  node = tree else return true
  own = node.item.weight
  is_summarized(node.left)
    and is_summarized(node.right)
    and node.height == 1 + max(height_of(node.left), height_of(node.right))
    and node.lightest == min(own, min(node.left?.lightest else own, node.right?.lightest else own))
}

// Whether each node's sides differ by at most a level, which keeps the recursions here shallow.
spec fn is_balanced<K: Key + Owned, Rank: Ordered + Plain>(tree: Tree<K, Rank>) -> Bool {
  node = tree else return true
  is_balanced(node.left)
    and is_balanced(node.right)
    and -1 <= height_of(node.left) - height_of(node.right) <= 1
}

proof fn none_is_lighter<K: Key + Owned, Rank: Ordered + Plain>(tree: Tree<K, Rank>) {
  require is_summarized(tree)
  claim every other: Item<K, Rank> {
    if holds(tree, other) { tree is some(node) and node.lightest <= other.weight }
  }

  if tree is some(node) {
    none_is_lighter(node.left)
    none_is_lighter(node.right)
  }
}

proof fn one_is_lightest<K: Key + Owned, Rank: Ordered + Plain>(tree: Tree<K, Rank>) {
  require is_summarized(tree)
  claim if tree is some(node) {
    any item: Item<K, Rank> { holds(tree, item) and item.weight == node.lightest }
  }

  if tree is some(node) {
    one_is_lightest(node.left)
    one_is_lightest(node.right)
  }
}
