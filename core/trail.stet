// What a search knows about a node that it has reached, and how each turn of events changes that.
// Here "the selection" is what the route's part was made of, wherever that is now.

import ./ancestry { Ancestry, NodeId, StepId }
import ./extent { Chance, Extent }
import ./route { Fork, Next, Overview, Route, comes_after }

pub data Trail {
  // The node's place on the route. It has several once different paths have met.
  ahead: Set<Next> = Set(),
  // How many of the forks ahead were taken early, because their steps were moved.
  early_forks: Size = 0,
  // It came through a split at which the route has no choice to make.
  is_divided: Bool = false,
  excess: Excess = Excess {},
  doubt: Doubt = :no,
  look_alike: Membership = Membership {},
  // What the matches that it came of hold.
  inherited: Extent = Extent {},
  // It would be an offcut if what became of those matches' sources had happened to the matches.
  // That's kept apart from its doubt, since it only counts against an answer that's otherwise sure.
  is_offcut_by_sources: Bool = false,
}

// Why a node may hold none of the selection. Each level includes the one before it.
pub table Doubt | is_doubtful: Bool | may_be_offcut: Bool {
  no            | false             | false
  // It may come from the wrong look-alike or source, which hints can settle.
  wrong_sibling | true              | false
  // A split may have left it with none, even if it comes from the right one.
  offcut        | true              | true
  // Every path to it went through a split that no longer has the route's role.
  stand_in      | true              | true
}

// What a node holds besides the selection. None of these implies another, as `Gain` shows.
pub data Excess {
  // It holds more than the route's part did at this point, so a new cut may make an offcut.
  is_widened: Bool = false,
  // It may hold more than the finished part did, so the answer's extent may be more.
  has_surplus: Bool = false,
  // It's no longer just one look-alike, so hints can't judge its pieces as one.
  is_mixed: Bool = false,
}

// The ways in which a node comes to hold more.
table Gain         | widens: Bool | adds_surplus: Bool | mixes: Bool {
  // It's merged with something that's off the route.
  stranger         | true         | true               | true
  // It's merged with another look-alike, which may have been in the route's part too.
  other_look_alike | false        | false              | true
  // It passes a fork without being split, and so keeps what that split cut away.
  missed_fork      | true         | true               | false
  // The same, but only because the fork was taken early.
  early_fork       | true         | false              | false
  // It's merged after its look-alike was crossed, so it may have pieces from the wrong path.
  crossed_pieces   | true         | false              | false
  // It's a piece of a split at which the route can't say which pieces to take.
  unchosen_piece   | false        | true               | false
}

// Which look-alike a node belongs to.
pub data Membership {
  // The sibling that it comes from, where the route couldn't say which of them it took.
  sibling: NodeId? = none,
  // It's a piece of that look-alike, and this is the node that was last split to make it.
  whole: NodeId? = none,
  // A merge has joined its look-alike to something that had none.
  is_partial: Bool = false,
  // The route took several of its look-alikes different ways, and can't say which way this went.
  is_undecided: Bool = false,
  // Its look-alike was split while at several places on the route, of which just one can be right.
  is_crossed: Bool = false,
}

// Two paths meet in this node.
pub fn Trail.join(edit self, other: Trail) {
  if @early_forks != other.early_forks and other.has_forks_ahead() {
    @early_forks = if @has_forks_ahead() {
      min(@early_forks, other.early_forks)
    } else {
      other.early_forks
    }
  }

  @ahead.add_all(other.ahead)
  @is_divided = @is_divided or other.is_divided
  @excess.join(other.excess)
  @doubt = @doubt.joined(other.doubt)
  if @look_alike.differs_from(other.look_alike) { @excess.add(:other_look_alike) }
  @look_alike.join(other.look_alike)
  @inherited.join(other.inherited)
  @is_offcut_by_sources = @is_offcut_by_sources or other.is_offcut_by_sources
}

table Doubt.joined(self, other: Doubt) -> Doubt {
  :stand_in            | :stand_in            => :stand_in
  :offcut or :stand_in | _                    => :offcut
  _                    | :offcut or :stand_in => :offcut
  :no                  | :no                  => :no
  _                    | _                    => :wrong_sibling
}

fn Excess.add(edit self, gain: Gain) {
  @join(Excess { is_widened: gain.widens, has_surplus: gain.adds_surplus, is_mixed: gain.mixes })
}

fn Excess.join(edit self, other: Excess) {
  @is_widened = @is_widened or other.is_widened
  @has_surplus = @has_surplus or other.has_surplus
  @is_mixed = @is_mixed or other.is_mixed
}

fn Membership.differs_from(self, other: Membership) -> Bool {
  @sibling is not none and other.sibling is not none and @sibling != other.sibling
}

fn Membership.join(edit self, other: Membership) {
  if other.is_partial or (@sibling is none) != (other.sibling is none) { @is_partial = true }
  @sibling = @sibling else other.sibling
  if @whole != other.whole { @whole = none }
  @is_undecided = @is_undecided or other.is_undecided
  @is_crossed = @is_crossed or other.is_crossed
}

fn Trail.has_forks_ahead(self) -> Bool { @ahead.any(next => next is not none) }

fn Trail.doubt_as_offcut(edit self) {
  if not @doubt.may_be_offcut { @doubt = :offcut }
}

pub fn Trail.start_look_alike(edit self, node: NodeId) {
  if not @doubt.is_doubtful { @doubt = :wrong_sibling }
  @look_alike.sibling = node
  @look_alike.whole = none
}

pub fn Trail.pass_merge(edit self, has_every_parent: Bool) {
  @look_alike.whole = none
  if @look_alike.is_crossed { @excess.add(:crossed_pieces) }
  if not has_every_parent { @excess.add(:stranger) }
}

// The node is split. A look-alike's pieces are judged as one from its first new cut on.
pub fn Trail.become_whole(edit self, node: NodeId, is_new_cut: Bool) {
  is_look_alike = @look_alike.sibling is not none and not @excess.is_mixed
  if @look_alike.whole is not none or (is_new_cut and is_look_alike) { @look_alike.whole = node }
}

// Nothing says which of the paths that met in the node went into which piece.
pub fn Trail.split_at_several_places(edit self) {
  @doubt_as_offcut()
  @excess.add(:unchosen_piece)
  @look_alike.is_crossed = @look_alike.sibling is not none
}

// The route has no choice to make at this split.
pub fn Trail.pass_new_cut(edit self) {
  @is_divided = true
  if @excess.is_widened or @excess.is_mixed { @doubt_as_offcut() }
  if @inherited.more != :no { @is_offcut_by_sources = true }
}

// The split has no piece with the route's role, so each of its pieces stands in for that one.
pub fn Trail.stand_in(edit self) {
  @doubt = :stand_in
  @excess.add(:unchosen_piece)
  @look_alike.whole = none
}

// A node that has only some of what the fork once split may have none of the side that was chosen.
// Splitting it shows whether it does, but not if it also holds something else.
pub fn Trail.arrive_at(edit self, follows_merge: Bool) {
  has_only_some = @is_divided or follows_merge
  if @excess.is_widened and has_only_some { @doubt_as_offcut() }
  if @inherited.more != :no and (has_only_some or @inherited.less != :no) {
    @is_offcut_by_sources = true
  }

  if @inherited.less != :no and @excess.is_widened { @is_offcut_by_sources = true }
}

// Moves past the forks whose steps have been deleted, or have run without splitting this node.
pub fn Trail.skip_forks_before(
  edit self,
  now: StepId,
  horizon: StepId,
  route: Route,
  ancestry: Ancestry,
) {
  proved require every next in @ahead { route.has_place(next) }
  claim every next in @ahead { route.has_place(next) }
  claim @look_alike.whole == old @look_alike.whole
    and (@doubt.is_doubtful or not old @doubt.is_doubtful)
  claim every place: Next {
    if (old self).is_on(place) and is_between(route, ancestry, place, now, horizon) {
      @is_on(place)
    }
  }

  var seen = replace(edit @ahead, Set())
  var pending = seen.keys()
  while pending.pop() is some(next) {
    invariant (every place in pending { route.has_place(place) })
      and every place in @ahead { route.has_place(place) }
    invariant @look_alike.whole == old @look_alike.whole
      and (@doubt.is_doubtful or not old @doubt.is_doubtful)
    invariant every place: Next {
      if (old self).is_on(place) and is_between(route, ancestry, place, now, horizon) {
        (pending.has(place) or @ahead.has(place))
          and (@doubt.is_doubtful
            or ((every other in pending { other == place })
              and every other in @ahead { other == place }))
      }
    }

    decreases pending.size + Size.max_items() - seen.size

    spec done = seen.size - pending.size
    if next is some(at) and not is_still_to_come(route.forks[at], now, horizon, ancestry) {
      @excess.add(if @early_forks > 0 { :early_fork } else { :missed_fork })
      if @early_forks > 0 { @early_forks -= 1 }
      @arrive_at(route.forks[at].follows_merge)
      for exit in route.forks[at].exits() {
        invariant seen.size - pending.size == done

        if seen.add(exit) { pending.push(exit) }
      }
    } else {
      @ahead.add(next)
    }
  }
}

// Does the same for a node that no step splits again, without visiting each fork that's left.
pub fn Trail.skip_all_forks(edit self, route: Route, overview: Overview) {
  proved require every next in @ahead { route.has_place(next) }
  claim @look_alike.whole == old @look_alike.whole
    and (@doubt.is_doubtful or not old @doubt.is_doubtful)

  places = replace(edit @ahead, Set()).into_list().filter_map(next => next)
  if places.is_empty() { return }
  has_missed_one = route.has_more_forks_than(@early_forks, places)
  @excess.add(if has_missed_one { :missed_fork } else { :early_fork })
  @arrive_at(places.any(at => overview.up_to_merges.has(at)))
}

fn is_still_to_come(fork: Fork, now: StepId, horizon: StepId, ancestry: Ancestry) -> Bool {
  ancestry.steps.position(fork.step) is some(step) and now <= step < horizon
}

// The route's choice at this step's split, from each of the node's places. There's none for a cut
// that's new.
pub fn Trail.choices_at(self, route: Route, overview: Overview, step: Str) -> List<Fork?> {
  proved require every next in @ahead { route.has_place(next) }

  @ahead.map(next => route.choice_at(overview, step, next))
}

// Whether it may hold something else, even if it comes from the right look-alike.
pub fn Trail.may_hold_more(self, overview: Overview) -> Bool {
  @excess.is_widened or @excess.has_surplus or (@look_alike.is_partial and not overview.has_merge)
}

pub fn Trail.extent(self, overview: Overview) -> Extent {
  Extent { ..@inherited, more: @holds_more(overview) }
}

// The route's own part is mixed if it was merged from look-alikes, even in healing a split. It can
// seem widened too if they went different ways.
fn Trail.holds_more(self, overview: Overview) -> Chance {
  if @look_alike.is_undecided { return :maybe }
  if @excess.has_surplus { return :yes }
  if @excess.is_mixed and (overview.has_merge or @is_divided) { return :maybe }
  if @excess.is_mixed { :yes } else { @inherited.more }
}

// The terms that claims about trails are written in.

pub spec fn Trail.is_in_range(self, route: Route, limit: Int) -> Bool {
  (@look_alike.whole else -1) < limit and every next in @ahead { route.has_place(next) }
}

// Whether the trail is at this place, and at no other unless it's doubtful.
pub spec fn Trail.is_on(self, place: Next) -> Bool {
  @ahead.has(place) and (@doubt.is_doubtful or every next in @ahead { next == place })
}

// Whether this place is the route's end, or the fork of a step from `now` up to the horizon.
pub spec fn is_between(
  route: Route,
  ancestry: Ancestry,
  place: Next,
  now: Int,
  horizon: Int,
) -> Bool {
  comes_after(ancestry, route.forks, place, now - 1)
    and (place is none or not comes_after(ancestry, route.forks, place, horizon - 1))
}
