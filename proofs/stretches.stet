// Why a path never visits a node twice. The search cuts the way into stretches: each node that it
// has left, the part that it's working on, and each postponed leg. Any two of those were connected
// to each other later than either one's own ends were, so they can't share a node.

part of forest

// Whether the stretch from `a` to `b` and the one from `c` to `d` were each whole before they met.
spec fn Forest.are_apart(self, a: Int, b: Int, c: Int, d: Int) -> Bool {
  opaque

  @connects(a, b)
    and @connects(a, c)
    and @connects(a, d)
    and -1 <= @history.time(a, b) < @history.time(a, c)
    and -1 <= @history.time(c, d) < @history.time(a, c)
}

// Whether `path` can cut the stretch from `from` to `to` at this step.
spec fn Forest.cuts(self, from: Int, to: Int, step: Step<Size, R>) -> Bool {
  @connects(from, to)
    and @connects(from, step.start())
    and @connects(from, step.end())
    and @history.time(from, step.start()) < @history.time(from, to)
    and @history.time(step.end(), to) < @history.time(from, to)
}

// The halves of a stretch are apart from each other, and from any that the whole was apart from.
proof fn Forest.halves_are_apart(self, from: Int, to: Int, step: Step<Size, R>, c: Int, d: Int) {
  require @cuts(from, to, step)
  claim @are_apart(from, step.start(), step.end(), to)
  claim if @are_apart(from, to, c, d) {
    @are_apart(from, step.start(), c, d) and @are_apart(step.end(), to, c, d)
  }

  claim if @are_apart(c, d, from, to) {
    @are_apart(c, d, from, step.start()) and @are_apart(c, d, step.end(), to)
  }

  @history.is_transitive(@roots, @newest, from, step.end(), to)
  @history.is_transitive(@roots, @newest, from, to, step.end())
  if @connects(from, c) { @history.is_transitive(@roots, @newest, from, step.end(), c) }
}

// Whether each of the search's stretches is apart from all that come after it on the way.
spec fn Forest.keeps_apart(
  self,
  steps: [Step<Size, R>],
  at: Int,
  goal: Int,
  postponed: [Leg<R>],
) -> Bool {
  opaque

  (every step in steps {
    @are_apart(step.start(), step.start(), at, goal) and every leg in postponed {
      @are_apart(step.start(), step.start(), leg.first.end(), leg.goal)
    }
  })
    and every j, leg in postponed {
      @are_apart(at, goal, leg.first.end(), leg.goal) and every i in 0..j {
        @are_apart(leg.first.end(), leg.goal, postponed[i].first.end(), postponed[i].goal)
      }
    }
}

proof fn Forest.postponing_keeps_apart(
  self,
  steps: [Step<Size, R>],
  at: Size,
  goal: Size,
  postponed: [Leg<R>],
  first: Step<Size, R>,
) {
  require @keeps_apart(steps, at, goal, postponed) and @cuts(at, goal, first)
  claim @keeps_apart(steps, at, first.start(), postponed + [Leg { first, goal }])

  @halves_are_apart(at, goal, first, at, at)
  prove every step in steps {
    @are_apart(step.start(), step.start(), at, first.start())
      and @are_apart(step.start(), step.start(), first.end(), goal)
  } by {
    @halves_are_apart(at, goal, first, step.start(), step.start())
  }

  prove every leg in postponed {
    @are_apart(at, first.start(), leg.first.end(), leg.goal)
      and @are_apart(first.end(), goal, leg.first.end(), leg.goal)
  } by {
    @halves_are_apart(at, goal, first, leg.first.end(), leg.goal)
  }
}

// Once the search is at its goal, it takes the first step of the latest leg, to a new node.
proof fn Forest.stepping_keeps_apart(self, steps: [Step<Size, R>], at: Size, postponed: [Leg<R>]) {
  require @keeps_apart(steps, at, at, postponed) and visits_once(steps)
  claim if postponed.last() is some(leg) and leg.first.start() == at {
    visits_once(steps + [leg.first])
      and @keeps_apart(
        steps + [leg.first],
        leg.first.end(),
        leg.goal,
        postponed[..postponed.size - 1],
      )
  }
}
