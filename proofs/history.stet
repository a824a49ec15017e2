// Why the search for a path ends. Two nodes were first connected by one statement, and each of them
// was connected to its end of that statement at an earlier time.

part of forest

// For each two nodes of one tree, the number of the statement that first connected them.
spec data History { times: List<List<Int>> }

spec fn History.time(self, a: Int, b: Int) -> Int {
  opaque

  claim if a == b { result == -1 }

  if a == b { return -1 }
  if @times.get(a) is some(row) and row.get(b) is some(time) { time } else { 0 }
}

spec fn in_one_tree(roots: [Size], a: Int, b: Int) -> Bool {
  0 <= a < roots.size and 0 <= b < roots.size and roots[a] == roots[b]
}

// Whether being connected at a given time is symmetric and transitive.
spec fn History.is_consistent(self, roots: [Size], newest: [Int]) -> Bool {
  opaque

  newest.size == roots.size
    and (every root in roots { root < roots.size })
    and (every a in 0..roots.size {
      every b in 0..roots.size {
        if roots[a] == roots[b] {
          -1 <= @time(a, b) <= newest[roots[a]] and @time(a, b) == @time(b, a)
        }
      }
    })
    and every a in 0..roots.size {
      every b in 0..roots.size {
        every c in 0..roots.size {
          if roots[a] == roots[b] and roots[b] == roots[c] {
            @time(a, c) <= max(@time(a, b), @time(b, c))
          }
        }
      }
    }
}

proof fn History.is_symmetric(self, roots: [Size], newest: [Int], a: Int, b: Int) {
  require @is_consistent(roots, newest) and in_one_tree(roots, a, b)
  claim -1 <= @time(a, b) and @time(a, b) == @time(b, a)
}

proof fn History.is_transitive(self, roots: [Size], newest: [Int], a: Int, b: Int, c: Int) {
  require @is_consistent(roots, newest) and in_one_tree(roots, a, b) and in_one_tree(roots, b, c)
  claim @time(a, c) <= max(@time(a, b), @time(b, c))
  claim @time(a, b) == @time(b, a) and @time(b, c) == @time(c, b) and @time(a, c) == @time(c, a)
  claim -1 <= @time(a, c)
}

// Whether a link first connected its two nodes, each of which was by then connected to its end of
// the link's statement.
spec fn History.fits<R: Relation>(self, roots: [Size], node: Int, link: Link<R>) -> Bool {
  in_one_tree(roots, node, link.parent)
    and in_one_tree(roots, node, link.cause.start())
    and in_one_tree(roots, node, link.cause.end())
    and @time(node, link.parent) == link.cause.number
    and @time(node, link.cause.start()) < link.cause.number
    and @time(link.parent, link.cause.end()) < link.cause.number
}

// Whether each link fits, links get newer toward the root, and no two were made at once.
spec fn History.explains<R: Relation>(self, nodes: [Node<R>], roots: [Size]) -> Bool {
  opaque

  nodes.size == roots.size
    and (every node in 0..nodes.size {
      if nodes[node].link is some(link) {
        @fits(roots, node, link)
          and if nodes[link.parent].link is some(above) { link.cause.number < above.cause.number }
      }
    })
    and every a in 0..nodes.size {
      every b in 0..nodes.size {
        if nodes[a].link is some(one) and nodes[b].link is some(other) and a != b {
          one.cause.number != other.cause.number
        }
      }
    }
}

// The history after a join. What it says of nodes that are still apart doesn't matter.
spec fn History.joined(self, roots: [Size], number: Int) -> History {
  opaque

  claim every a in 0..roots.size {
    every b in 0..roots.size {
      result.time(a, b) == if roots[a] == roots[b] { @time(a, b) } else { number }
    }
  }

  History {
    times: range_list(0, roots.size)
      .map(a => range_list(0, roots.size)
        .map(b => if roots[a] == roots[b] { @time(a, b) } else { number })),
  }
}

proof fn History.stays_consistent(
  self,
  roots: [Size],
  newest: [Int],
  child: Size,
  parent: Size,
  number: Int,
) {
  require @is_consistent(roots, newest) and child != parent
  require child < roots.size and parent < roots.size
  require number >= 0 and number > newest[child] and number > newest[parent]
  claim @joined(roots, number)
    .is_consistent(merged(roots, child, parent), newest.with_item_at(parent, number))
}

proof fn History.keeps_up_with_join<R: Relation>(
  self,
  before: [Node<R>],
  after: [Node<R>],
  roots: [Size],
  newest: [Int],
  child: Size,
  parent: Size,
  cause: Step<Size, R>,
) {
  require @is_consistent(roots, newest) and @explains(before, roots)
  require before.size == roots.size and after.size == roots.size and child != parent
  require roots.get(child) == child and roots.get(cause.start()) == child
  require roots.get(parent) == parent and roots.get(cause.end()) == parent
  require cause.number > newest[child] and cause.number > newest[parent]
  require every node in before {
    if node.link is some(link) { link.cause.number != cause.number }
  }

  require before[child].link is none and before[parent].link is none
  require after[child].link is some(link) and link.parent == parent and identical(link.cause, cause)
  require every node in 0..roots.size {
    node == child or identical(after[node].link, before[node].link)
  }

  claim @joined(roots, cause.number).explains(after, merged(roots, child, parent))

  prove every node in 0..roots.size {
    if before[node].link is some(link) { link.cause.number <= newest[roots[node]] }
  }
}

// Dissolving a tree leaves the history as it is, since that only speaks of nodes in one tree.
proof fn History.keeps_up_with_dissolve<R: Relation>(
  self,
  before: [Node<R>],
  after: [Node<R>],
  roots: [Size],
  newest: [Int],
  root: Size,
) {
  require @is_consistent(roots, newest) and @explains(before, roots) and roots.size <= 1 << 56
  require before.size == roots.size and after.size == roots.size
  require every former in roots { roots.get(former) == former }
  require every node, former in roots {
    if former == root { after[node].link is none } else { identical(after[node], before[node]) }
  }

  claim @is_consistent(separated(roots, root), reset(newest, roots, root, -1))
  claim @explains(after, separated(roots, root))
}

pub proof fn Forest.cause_is_inside(self, node: Int) {
  claim if @cause(node) is some(step) {
    @connects(node, step.statement.from) and @connects(node, step.statement.to)
  }
}

// A node is only connected to another if it's an end of some link's statement.
pub proof fn Forest.is_touched(self, node: Size, other: Size) {
  require @connects(node, other) and node != other
  claim any linked in 0..@roots.size {
    @cause(linked) is some(step) and (step.statement.from == node or step.statement.to == node)
  }

  decreases @history.time(node, other) + 1

  first = @first_connection(node, other)
  if first.start() != node { @is_touched(node, first.start()) }
}

// Whether neither node had a link at this time.
spec fn Forest.is_before_links(self, time: Int, a: Int, b: Int) -> Bool {
  (if @cause(a) is some(cause) { time < cause.number })
    and if @cause(b) is some(cause) { time < cause.number }
}

// One pass of `first_connection`, which has climbed from `from` to `near` and from `to` to `far`,
// and now takes the link of `near`, since that's the older one.
proof fn Forest.climbs(self, from: Size, near: Size, to: Size, far: Size) {
  require near != far and @connects(from, near) and @connects(from, to) and @connects(from, far)
  require @is_before_links(@history.time(from, near), near, far)
  require @is_before_links(@history.time(to, far), near, far)
  require @nodes[near].link is some(link)
    and if @cause(far) is some(other) { link.cause.number <= other.number }
  claim if @nodes[near].link is some(link) {
    if link.parent == far {
      @connects(from, link.cause.start())
        and @connects(from, link.cause.end())
        and -1 <= @history.time(from, link.cause.start()) < @history.time(from, to)
        and -1 <= @history.time(link.cause.end(), to) < @history.time(from, to)
        and @history.time(from, link.cause.start()) == @history.time(link.cause.start(), from)
        and @history.time(link.cause.end(), to) == @history.time(to, link.cause.end())
    } else {
      @is_before_links(@history.time(from, link.parent), link.parent, far)
        and @is_before_links(@history.time(to, far), link.parent, far)
    }
  }

  link = @nodes[near].link else never
  prove @history.fits(@roots, near, link)
  @history.is_transitive(@roots, @newest, from, near, link.parent)
  if link.parent == far {
    @history.is_transitive(@roots, @newest, link.cause.end(), far, to)
  }
}

// A limit on the passes that `path` makes between two nodes that were connected at this time.
spec fn most_passes(time: Int) -> Int {
  claim result >= 1

  if time < 0 { 1 } else { 2 * most_passes(time - 1) + 1 }
}

proof fn later_takes_more(earlier: Int, later: Int) {
  require earlier <= later
  claim most_passes(earlier) <= most_passes(later)
  decreases later - earlier

  if earlier < later { later_takes_more(earlier, later - 1) }
}

spec fn History.work(self, from: Int, to: Int) -> Int {
  opaque

  claim result >= 1

  most_passes(@time(from, to))
}

// Two ways that were each connected earlier take less work together than the whole way.
proof fn History.splits(self, from: Int, start: Int, end: Int, to: Int) {
  require -1 <= @time(from, start) < @time(from, to) and @time(end, to) < @time(from, to)
  claim @work(from, start) + @work(end, to) < @work(from, to)

  later_takes_more(@time(from, start), @time(from, to) - 1)
  later_takes_more(@time(end, to), @time(from, to) - 1)
}
