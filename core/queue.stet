// The entries of one owner that may be evicted, in the order that they go.
//
// A guarantee can protect an owner's heavy entries while its light ones may still go, so a plan has
// to find the first entry that's light enough. In a plain sorted map, that could mean walking past
// all of them on every insertion. This is an AVL tree whose nodes know the lightest weight below
// them, so it takes logarithmic time, as adding and removing do.

// An entry's place in its queue. The least important goes first, and of those, the oldest.
pub data Rank { importance: Int, arrival: Int }

pub Rank is Ordered

pub type Weight = Size where it > 0

pub data Candidate<K: Owned> { key: K, rank: Rank, weight: Weight }

pub type Queue<K: Owned> { root: Tree<K> = none }

type Tree<K: Owned> = Box<Node<K>>?

type Node<K: Owned> {
  candidate: Candidate<K>,
  left: Tree<K> = none,
  right: Tree<K> = none,
  height: Int = 1,
  lightest: Weight,  // The least weight in this node and those below it.
}

pub fn Queue.new() -> Queue<K> { Queue {} }

// Adds a candidate whose rank isn't in use.
pub fn Queue.add(edit self, take candidate: Candidate<K>) { add_to(edit @root, candidate) }

// Removes the candidate with this rank, if there is one.
pub fn Queue.remove(edit self, rank: Rank) { remove_from(edit @root, rank) }

// Returns the first candidate that comes after a rank, if one is given, and weighs at most `limit`.
pub fn Queue.first(self, after: Rank?, limit: Int) -> read Candidate<K>? {
  first_in(@root, after, limit)
}

fn first_in<K: Owned>(tree: Tree<K>, after: Rank?, limit: Int) -> read Candidate<K>? {
  node = try tree
  if node.lightest > limit { return none }
  if after is some(rank) and node.candidate.rank <= rank {
    return first_in(node.right, after, limit)
  }

  if first_in(node.left, after, limit) is some(found) { return found }
  if node.candidate.weight <= limit { return node.candidate }
  first_in(node.right, after, limit)
}

fn add_to<K: Owned>(edit tree: Tree<K>, take candidate: Candidate<K>) {
  edit node = tree else {
    tree = Box.of(Node { lightest: candidate.weight, candidate })
    return
  }

  if candidate.rank < node.candidate.rank {
    add_to(edit node.left, candidate)
  } else {
    add_to(edit node.right, candidate)
  }

  rebalance(edit node)
}

fn remove_from<K: Owned>(edit tree: Tree<K>, rank: Rank) {
  edit node = tree else return
  if rank < node.candidate.rank {
    remove_from(edit node.left, rank)
  } else if rank > node.candidate.rank {
    remove_from(edit node.right, rank)
  } else if pop_first(edit node.right) is some(next) {
    node.candidate = next
  } else {
    tree = node.left.take()
    return
  }

  rebalance(edit node)
}

fn pop_first<K: Owned>(edit tree: Tree<K>) -> Candidate<K>? {
  edit node = try tree
  if pop_first(edit node.left) is some(first) {
    rebalance(edit node)
    return first
  }

  rest = node.right.take()
  removed = try replace(edit tree, rest)
  take removed.candidate
}

// Mends a node after one of its sides has changed, and perhaps grown or shrunk by a level.
fn rebalance<K: Owned>(edit node: Box<Node<K>>) {
  lean = height_of(node.left) - height_of(node.right)
  if lean > 1 and edit node.left is some(left) {
    if height_of(left.right) > height_of(left.left) { rotate_left(edit left) }
    rotate_right(edit node)
  } else if lean < -1 and edit node.right is some(right) {
    if height_of(right.left) > height_of(right.right) { rotate_right(edit right) }
    rotate_left(edit node)
  } else {
    summarize(edit node)
  }
}

fn rotate_left<K: Owned>(edit node: Box<Node<K>>) {
  var other = node.right.take() else panic("only a right child can be rotated to the left")
  node.right = other.left.take()
  summarize(edit node)
  swap(edit node, edit other)
  node.left = other
  summarize(edit node)
}

fn rotate_right<K: Owned>(edit node: Box<Node<K>>) {
  var other = node.left.take() else panic("only a left child can be rotated to the right")
  node.left = other.right.take()
  summarize(edit node)
  swap(edit node, edit other)
  node.right = other
  summarize(edit node)
}

fn summarize<K: Owned>(edit node: Box<Node<K>>) {
  node.height = 1 + max(height_of(node.left), height_of(node.right))
  node.lightest = node.candidate.weight
  if node.left is some(left) { node.lightest = min(node.lightest, left.lightest) }
  if node.right is some(right) { node.lightest = min(node.lightest, right.lightest) }
}

fn height_of<K: Owned>(tree: Tree<K>) -> Int { tree?.height else 0 }
