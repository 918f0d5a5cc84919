// Why a search finds only relatives, and finds a route's own part in the route's own tree.

part of search

// Whether it has only reached relatives, and all that it has found is older than what's pending.
spec fn Search.is_sound(self, route: Route, ancestry: Ancestry) -> Bool {
  @pending.is_valid()
    and @findings.are_sound(ancestry)
    and (every id in @findings.candidates { @findings.can_reach(ancestry, id) })
    and every id: NodeId {
      if @pending.get(id) is some(trail) {
        @findings.can_reach(ancestry, id)
          and trail.is_in_range(route, id)
          and @findings.are_older_than(id)
      }
    }
}

spec fn Search.has_same_start(self, before: Search) -> Bool {
  @findings.horizon == before.findings.horizon
    and identical(@findings.starts, before.findings.starts)
}

spec fn Search.nodes_left(self, ancestry: Ancestry) -> Int {
  if @pending.entries().first() is some(oldest) { ancestry.nodes.size - oldest.key } else { 0 }
}

spec fn Search.has_same_findings(self, before: Search) -> Bool {
  identical(@findings, Findings {
    ..before.findings,
    has_gap: @findings.has_gap,
    old_evidence: OldEvidence {
      ..before.findings.old_evidence,
      has_newcomers: @findings.old_evidence.has_newcomers,
    },
  })
}

// Whether it has done no more than carry the trail on to some of these siblings.
spec fn Search.only_reached(
  self,
  before: Search,
  route: Route,
  siblings: Siblings,
  whole: NodeId?,
) -> Bool {
  @pending.is_valid()
    and @has_same_findings(before)
    and (every id: NodeId {
      if @pending.has(id) { before.pending.has(id) or is_among(siblings, id) }
    })
    and (every id: NodeId {
      if @whole_of(id) is some(own) {
        before.whole_of(id) == own or (whole == own and is_among(siblings, id))
      }
    })
    and every id: NodeId {
      every next: Next {
        if @is_at(id, next) { before.is_at(id, next) or route.has_place(next) }
      }
    }
}

// Whether it has carried just this much to each of the nodes.
spec fn Search.has_reached(
  self,
  before: Search,
  nodes: [NodeId],
  ahead: [Next],
  is_doubtful: Bool,
  whole: NodeId?,
) -> Bool {
  @pending.is_valid()
    and @has_same_findings(before)
    and (every id: NodeId {
      @pending.has(id) == (before.pending.has(id) or nodes.has(id))
    })
    and (every id: NodeId {
      @doubts(id) == (before.doubts(id) or (nodes.has(id) and is_doubtful))
    })
    and (every id: NodeId {
      if @whole_of(id) is some(own) {
        before.whole_of(id) == own or (whole == own and nodes.has(id))
      }
    })
    and every id: NodeId {
      every next: Next {
        @is_at(id, next) == (before.is_at(id, next) or (nodes.has(id) and ahead.has(next)))
      }
    }
}

spec fn Search.is_at(self, id: NodeId, next: Next) -> Bool {
  @pending.get(id) is some(trail) and trail.ahead.has(next)
}

spec fn Search.doubts(self, id: NodeId) -> Bool {
  @pending.get(id) is some(trail) and trail.doubt.is_doubtful
}

spec fn Search.whole_of(self, id: NodeId) -> NodeId? { (try @pending.get(id)).look_alike.whole }

// The rest is for a route that's followed through the tree that it was made in, where the places
// mark the way to its part. The search may stray from that way, but only by doubting a node that's
// on it too. That doubt is carried on to the part, so it's never sure of one among others.

spec fn Search.is_on_course(self, target: NodeId, places: Places) -> Bool {
  candidates = @findings.candidates
  is_sure = candidates.is_empty() and @has_pending() and every id: NodeId { not @doubts(id) }
  has_arrived = candidates == [target] and not @has_pending()
  is_unsure = @findings.doubts.count == candidates.size
    and (@doubts_the_way(places) or candidates.has(target))
  @doubts_all_strays(places) and (is_sure or has_arrived or is_unsure)
}

spec fn Search.has_pending(self) -> Bool {
  any id: NodeId { @pending.has(id) }
}

spec fn Search.doubts_all_strays(self, places: Places) -> Bool {
  every id: NodeId {
    if @pending.has(id) and not @doubts(id) {
      places.has(id) and @is_at(id, places[id]) and every next: Next {
        if @is_at(id, next) { next == places[id] }
      }
    }
  }
}

spec fn Search.doubts_the_way(self, places: Places) -> Bool {
  any id: NodeId { @doubts(id) and places.has(id) and @is_at(id, places[id]) }
}

// Whether it has gone on as it should from a node that may be doubtful, on the way, or both.
spec fn Search.has_gone_on(
  self,
  before: Search,
  places: Places,
  is_doubtful: Bool,
  is_on_way: Bool,
) -> Bool {
  adds_no_doubt = not is_doubtful and every id: NodeId {
    if @doubts(id) { before.doubts(id) }
  }

  (if before.doubts_the_way(places) { @doubts_the_way(places) })
    and (if before.doubts_all_strays(places) and (is_doubtful or is_on_way) {
      @doubts_all_strays(places)
    })
    and if is_on_way {
      @has_pending() and (@doubts_the_way(places) or adds_no_doubt)
    }
}

// Whether the choice that the route makes at this split, from this place, is the way on.
spec fn is_crossing(
  route: Route,
  ancestry: Ancestry,
  step: StepId,
  pieces: Siblings,
  places: Places,
  next: Next,
) -> Bool {
  if comes_after(ancestry, route.forks, next, step) { return all_go_to(pieces, places, next) }
  next is some(at)
    and at < route.forks.size
    and ancestry.steps.position(route.forks[at].step) == step
    and route.forks[at].is_choice_among(pieces, places)
}

spec fn Search.lacks_only_oldest(self, before: Search, id: NodeId, trail: Trail) -> Bool {
  identical(@findings, before.findings)
    and identical(before.pending.get(id), trail)
    and (every other: NodeId {
      if @pending.has(other) { other > id }
    })
    and every other: NodeId {
      other == id or identical(@pending.get(other), before.pending.get(other))
    }
}

spec fn Search.has_visited(
  self,
  before: Search,
  route: Route,
  ancestry: Ancestry,
  id: NodeId,
  trail: Trail,
) -> Bool {
  if ancestry.exists_before(id, @findings.horizon) {
    return identical(@pending, before.pending)
      and @findings.candidates == before.findings.candidates + [id]
      and if trail.doubt.is_doubtful { @findings.doubts.count == before.findings.doubts.count + 1 }
  }

  @findings.candidates == before.findings.candidates
    and @findings.doubts.count == before.findings.doubts.count
    and every target: NodeId {
      every places: Places {
        if is_way(route, ancestry, @findings.horizon, target, places) {
          @has_gone_on(
            before,
            places,
            trail.doubt.is_doubtful,
            places.has(id) and trail.is_on(places[id]),
          )
        }
      }
    }
}

proof fn visit_stays_on_course(
  before: Search,
  rest: Search,
  after: Search,
  route: Route,
  ancestry: Ancestry,
  id: NodeId,
  trail: Trail,
  target: NodeId,
  places: Places,
) {
  require before.pending.is_valid(), rest.pending.is_valid(), after.pending.is_valid()
  require before.findings.are_older_than(id)
  require before.findings.doubts.count <= before.findings.candidates.size
  require rest.lacks_only_oldest(before, id, trail),
    after.has_visited(rest, route, ancestry, id, trail)
  require is_way(route, ancestry, after.findings.horizon, target, places),
    before.is_on_course(target, places)
  claim after.is_on_course(target, places)

  is_on_way = places.has(id) and trail.is_on(places[id])
  prove before.pending.has(id) and before.doubts(id) == trail.doubt.is_doubtful
  prove trail.doubt.is_doubtful or is_on_way

  prove every other: NodeId { rest.doubts(other) == (other != id and before.doubts(other)) }

  prove rest.doubts_all_strays(places)
  prove if before.doubts_the_way(places) {
    rest.doubts_the_way(places) or (trail.doubt.is_doubtful and is_on_way)
  }

  if ancestry.exists_before(id, after.findings.horizon) {
    prove every other, _ in places { other <= target }
    prove every other: NodeId {
      if is_on_way and rest.pending.has(other) { before.doubts(other) }
    }

    prove if is_on_way { id == target and not rest.doubts_the_way(places) }
  }
}
