// The family tree of one regeneration. It has a node for each state that each part has been in.
// It's never given the caller's part numbers, so nothing that's worked out from it depends on them.

part proofs/ancestry

import ./digest { Digest }
import ./offspring { Offspring }
import ./old_hints { OldHints }

// A node's position. A parent always comes before its children.
pub type NodeId = Size

// A step's position, in the order that the steps ran.
pub type StepId = Size

// The parts that one step created, or the pieces of one split, by role.
pub type Siblings = Map<Text, List<NodeId>>

pub type Fate = present | became(NodeId) | split(StepId, Siblings) | removed(StepId)

// One of a step's events, in terms of nodes. The texts are roles.
pub type Change =
  | created(Text)
  | generated(List<NodeId>, Text)
  | changed(NodeId)
  | split(NodeId, List<Text>)
  | merged(List<NodeId>)
  | removed(NodeId)
  | kept(NodeId)

type Birth = created | derived | split

pub data Node {
  step: StepId,
  role: Text,
  // The nodes that it holds some of. A generated one has none.
  parents: List<NodeId>,
  // Equal for nodes that came to be in exactly the same way, even in different regenerations.
  // It takes generated parts for created ones.
  fingerprint: Digest,
  // The rest of its ancestry, if it holds anything generated. A pointer keeps other nodes small.
  provenance: Frozen<Provenance>?,
  // The youngest node that a merge made, out of this one and those that it descends from.
  last_merge: NodeId?,
  fate: Fate = :present,
  // Sorted, without repeats. A node that's split or removed keeps those that it had then.
  hints: List<Text> = [],
}

// The digest sums up the ancestry of the sources, and the hints that they had. A node with one
// parent shares its provenance, so the sources are only a node's own if it has no parents.
pub data Provenance { digest: Digest, sources: List<NodeId> = [] }

// What the node was generated from, if it was, in ascending order.
pub fn Node.sources(self) -> [NodeId] {
  if @parents.is_empty() and @provenance is some(provenance) { provenance.sources } else { [] }
}

pub fn Node.follows_merge(self) -> Bool { @last_merge is not none }

// Together, these sum up all of its ancestry.
pub fn Node.digests(self) -> List<Digest> {
  if @provenance is some(provenance) { [@fingerprint, provenance.digest] } else { [@fingerprint] }
}

// The parts that one step makes in one role. The step goes by its name, so a kind means the same in
// every regeneration.
pub data Kind { step: Text, role: Text }

// A number of nodes of each kind.
pub type Tally = Map<Kind, Int>

pub type Ancestry {
  // What each step created, by the step's name.
  pub readonly steps: Map<Text, Siblings>,
  pub readonly nodes: List<Node>,
  offspring: Offspring,
  old_hints: OldHints,
}
  // A node is younger than its parents, and can be reached from them or from the step that made it.
  claim every id, node in @nodes {
    every parent in node.parents {
      parent < id
        and @nodes[parent].step < node.step
        and @nodes[parent].fate.made(id, node.step, node.role)
    }
  }
  claim every id, node in @nodes {
    node.step < @steps.size
      and (not node.parents.is_empty()
        or not node.sources().is_empty()
        or has_sibling(@steps.value_at(node.step), node.role, id))
  }
  // A generated one is younger than its sources, and can be reached from each of them.
  claim every id, node in @nodes {
    every source in node.sources() {
      source < id
        and @nodes[source].step < node.step
        and not @nodes[source].fate.happens_before(@nodes, node.step)
    }
  }
  claim every id, node in @nodes {
    every source in node.sources() { @offspring.lists(node.step, node.role, source, id) }
  }
  claim every node in @nodes {
    node.provenance is not none or every parent in node.parents {
      @nodes.get(parent) is some(each) and each.provenance is none
    }
  }
  claim every key, ids in @offspring.by_role {
    every id in ids { is_origin(@nodes, id, key.0, key.1) }
  }
  claim every key, ids in @offspring.by_source {
    every id in ids {
      is_origin(@nodes, id, key.0, key.1) and @nodes[id].sources().has(key.2)
    }
  }
  claim every node in @nodes { node.fate.is_before(@steps.size) }
  claim every id, node in @nodes { (node.last_merge else 0) <= id }
  // The links that lead forward agree with what each node says about its own birth.
  claim every step in 0..@steps.size {
    every role, created in @steps.value_at(step) {
      every id in created {
        is_origin(@nodes, id, step, role) and @nodes[id].sources().is_empty()
      }
    }
  }
  claim every id, node in @nodes {
    every child: NodeId {
      if node.fate.leads_to(child) { is_child(@nodes, child, id) }
    }
  }

pub fn Ancestry.new() -> Ancestry {
  Ancestry { steps: Map(), nodes: [], offspring: Offspring.new(), old_hints: OldHints.new() }
}

// Records the next step, and returns the nodes that come out of each change.
pub fn Ancestry.record(edit self, name: Str, changes: [Change]) -> List<List<NodeId>> {
  require not @steps.has(name)
  proved require @allows(changes)
  claim @extends(old self) and @steps.position(name) == old @steps.size
  claim @has_applied(old self, changes, result) and result.size == changes.size

  step = @steps.size
  @steps[name] = Map()
  if changes.any(change => change is :generated(_, _)) { @old_hints.start_generating(step) }
  var results = List<List<NodeId>>()
  for at, change in changes {
    invariant results.size == at and @steps.size == step + 1 and @steps.key_at(step) == name
    invariant @has_applied(old self, changes, results)
    invariant every id: NodeId {
      if (old self).is_present(id) { @exists_before(id, step) }
    }

    results.push(@apply(step, change))
  }

  results
}

pub fn Ancestry.describe(edit self, node: NodeId, hints: [Text]) {
  proved require node < @nodes.size
  claim @extends(old self) and every id: NodeId { @is_present(id) == (old self).is_present(id) }

  @old_hints.keep(node, @nodes[node].step, @nodes[node].hints)
  @nodes[node].hints = Set.of(hints).into_list().sorted()
}

fn Ancestry.apply(edit self, step: StepId, change: Change) -> List<NodeId> {
  proved require step == @steps.size - 1 and change is not :merged([])
  proved require every id: NodeId {
    if change.takes(id) { @is_ready(id, step) }
  }

  proved require if change is :generated(sources, _) {
    not sources.is_empty() and every id in sources { @exists_before(id, step) }
  }

  claim @keeps_the_past(old self)
  claim @extends(old self) and @steps.size == old @steps.size
  claim @came_of(change, step, result)
  claim every id in result { change == :kept(id) or id >= old @nodes.size }
  claim every i, id in result { id == result[0] + i }
  claim every id in result { @is_present(id) }
  claim every id in old @nodes.size..@nodes.size { result.get(id - old @nodes.size) == id }
  claim every id in 0..old @nodes.size {
    @is_present(id) == (change == :kept(id) or ((old self).is_present(id) and not change.takes(id)))
  }

  match change {
    :created(role) => [@create(step, role)]
    :generated(sources, role) => [@generate(step, role, sources)]
    :changed(node) => [@change(step, node)]
    :split(whole, roles) => @split(step, whole, roles)
    :merged(nodes) => [@derive(step, nodes)]
    :kept(node) => [node]
    :removed(node) => {
      @remove(step, node)
      []
    }
  }
}

fn Ancestry.create(edit self, step: StepId, role: Str) -> NodeId {
  proved require step == @steps.size - 1
  claim @has_added(old self, 1, []) and result == old @nodes.size
  claim is_origin(@nodes, result, step, role) and @nodes[result].sources().is_empty()

  node = @nodes.size
  @nodes.push(@newborn(:created, step, role, []))
  @steps.value_at(step).get_or_insert(role, []).push(node)
  node
}

fn Ancestry.generate(edit self, step: StepId, role: Text, sources: [NodeId]) -> NodeId {
  proved require step == @steps.size - 1 and not sources.is_empty()
  proved require every id in sources { @exists_before(id, step) }
  claim @has_added(old self, 1, []) and result == old @nodes.size
  claim is_origin(@nodes, result, step, role) and @has_sources(result, sources)

  node = @nodes.size
  summaries = sources.map(id => digest.of(@hints_before(id, step), @nodes[id].digests()))
  @nodes.push(Node {
    ..@newborn(:created, step, role, []),
    provenance: Frozen.of(Provenance {
      digest: digest.of(["sources"], summaries),
      sources: sources.sorted(),
    }),
  })

  @offspring.add(step, role, sources, node)
  node
}

// The part's hints move to its new node.
fn Ancestry.change(edit self, step: StepId, before: NodeId) -> NodeId {
  proved require step == @steps.size - 1 and @is_ready(before, step)
  claim @has_added(old self, 1, [before]) and result == old @nodes.size
  claim @nodes[result].parents == [before]

  node = @derive(step, [before])
  hints = replace(edit @nodes[before].hints, [])
  @old_hints.keep(before, @nodes[before].step, hints)
  @nodes[node].hints = hints
  node
}

// Records a change, which has one parent, or a merge.
fn Ancestry.derive(edit self, step: StepId, parents: [NodeId]) -> NodeId {
  proved require step == @steps.size - 1 and not parents.is_empty()
  proved require every parent in parents { @is_ready(parent, step) }
  claim @has_added(old self, 1, parents) and result == old @nodes.size
  claim @nodes[result].parents == parents

  node = @nodes.size
  child = @newborn(:derived, step, "", parents)
  for at, parent in parents {
    invariant @nodes.size == node and every id, was in old @nodes {
      identical(
        @nodes[id],
        if parents[..at].has(id) { Node { ..was, fate: :became(node) } } else { was },
      )
    }

    @nodes[parent].fate = :became(node)
  }

  @nodes.push(child)
  node
}

// Returns a piece for each role, in the same order.
fn Ancestry.split(edit self, step: StepId, whole: NodeId, roles: [Text]) -> List<NodeId> {
  proved require step == @steps.size - 1 and @is_ready(whole, step)
  claim @has_added(old self, roles.size, [whole]) and result.size == roles.size
  claim every at, id in result { id == old @nodes.size + at and @nodes[id].parents == [whole] }

  first = @nodes.size
  pieces = roles.map(role => @newborn(:split, step, role, [whole]))
  @nodes.append(pieces)
  @nodes[whole].fate = :split(step, by_role(roles, first))
  List<NodeId>.filled_by(roles.size, at => first + at)
}

// Sorts out the nodes from `first` on, which have these roles.
fn by_role(roles: [Text], first: NodeId) -> Siblings {
  proved require first + roles.size <= Size.max_items()
  claim every at, role in roles { has_sibling(result, role, first + at) }
  claim every id: NodeId {
    if is_among(result, id) { first <= id < first + roles.size }
  }

  var siblings: Siblings = Map()
  for at, role in roles {
    invariant every done in 0..at { has_sibling(siblings, roles[done], first + done) }
    invariant every _, ids in siblings {
      every id in ids { first <= id < first + at }
    }

    siblings.get_or_insert(role, []).push(first + at)
  }

  siblings
}

fn Ancestry.remove(edit self, step: StepId, node: NodeId) {
  proved require step == @steps.size - 1 and @is_ready(node, step)
  claim @has_added(old self, 0, [node])

  @nodes[node].fate = :removed(step)
}

const still_present: Fate = :present

// A horizon is the first step to ignore. It generated parts, or else it's the one to come next.
pub fn Ancestry.fate_before(self, id: NodeId, horizon: StepId) -> read Fate {
  proved require id < @nodes.size
  claim if @nodes[id].fate.happens_before(@nodes, horizon) {
    identical(result, @nodes[id].fate)
  } else {
    result is :present
  }

  has_happened = match @nodes[id].fate {
    :present => false
    :became(child) => @nodes[child].step < horizon
    :split(step, _) | :removed(step) => step < horizon
  }

  if has_happened { @nodes[id].fate } else { still_present }
}

pub fn Ancestry.hints_before(self, id: NodeId, horizon: StepId) -> [Text] {
  require id < @nodes.size

  @old_hints.before(id, horizon) else @nodes[id].hints
}

// What the step created in this role. If that's nothing, what it generated counts as created.
pub fn Ancestry.created(self, step: StepId, role: Text) -> [NodeId] {
  from self
  proved require step < @steps.size
  claim every id in result { is_origin(@nodes, id, step, role) }

  @steps.value_at(step).get(role) else @offspring.in_role(step, role)
}

// What the step generated in this role, from the source and perhaps others.
pub fn Ancestry.generated_from(self, step: StepId, role: Text, source: NodeId) -> [NodeId] {
  from self
  claim every id in result {
    is_origin(@nodes, id, step, role) and @nodes[id].sources().has(source)
  }

  claim every id, node in @nodes {
    if node.step == step and node.role == role and node.sources().has(source) { result.has(id) }
  }

  @offspring.of(step, role, source)
}

// Returns these nodes, their ancestors, and all that came of each of the `cuts` that's among those
// ancestors and isn't `healed`. But it doesn't go down into a piece that's `settled`.
pub fn Ancestry.with_other_pieces(
  self,
  ids: [NodeId],
  settled: Set<NodeId>,
  cuts: Set<NodeId>,
  healed: Set<NodeId>,
) -> Set<NodeId> {
  proved require every id in ids { id < @nodes.size }
  claim every id in ids { result.has(id) }
  claim every id in result {
    ids.has(id) or @ended_by_any(id, ids) or @came_of_any(id, cuts)
  }

  claim every id in ids {
    every cut in @nodes[id].parents {
      if cuts.has(cut) and not healed.has(cut) { @has_children_in(cut, result) }
    }
  }

  if cuts.is_empty() { return Set.of(ids) }

  var reached = @with_ancestors(ids), closed = copy settled
  var pending = reached.keys().filter(id => cuts.has(id) and not healed.has(id))
  while pending.pop() is some(id) {
    invariant every other in pending {
      other < @nodes.size and (cuts.has(other) or @came_of_any(other, cuts))
    }

    invariant every other in ids { reached.has(other) }
    invariant every other in reached {
      ids.has(other) or @ended_by_any(other, ids) or @came_of_any(other, cuts)
    }

    invariant every other in ids {
      every cut in @nodes[other].parents {
        if cuts.has(cut) and not healed.has(cut) {
          pending.has(cut) or @has_children_in(cut, reached)
        }
      }
    }

    decreases pending.size + Size.max_items() - closed.size

    spec done = closed.size - pending.size
    spec had = reached
    spec waiting = pending
    children = @nodes[id].fate.children()
    for at, child in children {
      invariant closed.size - pending.size == done
      invariant (every other in had { reached.has(other) })
        and every other in waiting { pending.has(other) }
      invariant every earlier in 0..at { reached.has(children[earlier]) }

      prove @nodes[id].fate.leads_to(child) and @came_of_any(child, cuts)
      reached.add(child)
      if closed.add(child) { pending.push(child) }
    }
  }

  reached
}

// It doesn't go up through the nodes that are `skipped`.
pub fn Ancestry.with_ancestors(self, ids: [NodeId], skipped: Set<NodeId> = Set()) -> Set<NodeId> {
  proved require every id in ids { id < @nodes.size }
  claim every id in ids { result.has(id) }
  claim every id in result { id < @nodes.size and (ids.has(id) or @ended_by_any(id, ids)) }
  claim every id in ids {
    every parent in @nodes[id].parents { result.has(parent) or skipped.has(parent) }
  }

  var reached = Set.of(ids)
  var pending = reached.keys()
  while pending.pop() is some(id) {
    invariant every other in pending { reached.has(other) }
    invariant every other in reached {
      other < @nodes.size and (ids.has(other) or @ended_by_any(other, ids))
    }

    invariant every other in ids {
      pending.has(other)
        or every parent in @nodes[other].parents { reached.has(parent) or skipped.has(parent) }
    }

    decreases pending.size + Size.max_items() - reached.size

    spec done = reached.size - pending.size
    spec had = reached
    spec waiting = pending
    parents = @nodes[id].parents
    for at, parent in parents {
      invariant reached.size - pending.size == done
      invariant (every other in had { reached.has(other) })
        and every other in waiting { pending.has(other) }
      invariant every earlier in 0..at {
        reached.has(parents[earlier]) or skipped.has(parents[earlier])
      }

      prove @ended_by_any(parent, ids)
      if not skipped.has(parent) and reached.add(parent) { pending.push(parent) }
    }
  }

  reached
}

// Those that have a provenance, out of the node and its ancestors by way of parents and sources.
pub fn Ancestry.with_provenance(self, id: NodeId) -> Set<NodeId> {
  proved require id < @nodes.size
  claim @nodes[id].provenance is none or result.has(id)
  claim every each in result { @has_inputs_in(each, result) }

  var reached = Set<NodeId>(), done: Size = 0
  if @nodes[id].provenance is not none { reached.add(id) }
  while done < reached.size {
    invariant done <= reached.size and every each in reached { each < @nodes.size }
    invariant @nodes[id].provenance is none or reached.has(id)
    invariant every at in 0..done { @has_inputs_in(reached.key_at(at), reached) }
    decreases Size.max_items() - done

    node = @nodes[reached.key_at(done)]
    reached.extend(
      (node.parents + node.sources()).filter(each => @nodes[each].provenance is not none)
    )
    done += 1
  }

  reached
}

// Whether one of these nodes came of a merge of at least what's `wanted`, without the `skipped`.
pub fn Ancestry.has_merge_of(self, ids: [NodeId], wanted: Tally, skipped: Set<NodeId>) -> Bool {
  proved require every id in ids { id < @nodes.size }

  Set.of(ids.filter_map(id => @nodes[id].last_merge)).any(merge => {
    var found: Tally = Map()
    for id in @with_ancestors([merge], skipped) {
      found.increment(Kind { step: @steps.key_at(@nodes[id].step), role: @nodes[id].role })
    }

    wanted.all((kind, count) => (found.get(kind) else 0) >= count)
  })
}

pub fn members(siblings: Siblings) -> List<NodeId> {
  claim every id: NodeId { result.has(id) == is_among(siblings, id) }

  var found = List<NodeId>()
  for at in 0..siblings.size { found.extend(siblings.value_at(at)) }

  found
}

fn Fate.children(self) -> List<NodeId> {
  claim every id: NodeId { result.has(id) == @leads_to(id) }

  match self {
    :became(child) => [child]
    :split(_, pieces) => members(pieces)
    :present | :removed(_) => []
  }
}

fn Ancestry.newborn(self, birth: Birth, step: StepId, role: Str, parents: [NodeId]) -> Node {
  proved require step < @steps.size and every parent in parents { parent < @nodes.size }
  claim result.step == step and result.role == role and result.parents == parents
  claim result.fate is :present and (result.last_merge else 0) <= @nodes.size
  claim (result.provenance is none) == every parent in parents { @nodes[parent].provenance is none }

  inherited = parents.map(parent => @nodes[parent].fingerprint)
  fingerprint = digest.of([birth.name, @steps.key_at(step), role], inherited)
  last_merge: NodeId? = match parents {
    [] => none
    [parent] => @nodes[parent].last_merge
    else => @nodes.size
  }

  Node { step, role, parents, fingerprint, provenance: @inherited_provenance(parents), last_merge }
}

fn Ancestry.inherited_provenance(self, parents: [NodeId]) -> Frozen<Provenance>? {
  proved require every parent in parents { parent < @nodes.size }

  if parents is [parent] { return @nodes[parent].provenance }
  if parents.all(parent => @nodes[parent].provenance is none) { return none }
  summaries = parents.map(parent => digest.of([], @nodes[parent].digests()))
  Frozen.of(Provenance { digest: digest.of(["parents"], summaries) })
}

// The terms that claims about ancestry are written in.

// Which of a part's ancestors count: those that were created, those that were created or
// generated, or just those of the latter that it holds some of.
pub type Descent = created | made | held

// Whether a node is, or has among its ancestors, a part that this step made with this role.
pub spec fn Ancestry.descends_from(
  self,
  id: NodeId,
  step: Str,
  role: Str,
  descent: Descent,
) -> Bool {
  decreases id

  node = @nodes.get(id) else return false
  (node.parents.is_empty()
      and @steps.position(step) == node.step
      and node.role == role
      and (descent != :created or node.sources().is_empty()))
    or (any parent in node.parents { parent < id and @descends_from(parent, step, role, descent) })
    or (descent != :held and any source in node.sources() {
      source < id and @descends_from(source, step, role, descent)
    })
}

// Whether a node is the other, or came of it by changes, splits and merges alone.
pub spec fn Ancestry.holds(self, id: NodeId, other: NodeId) -> Bool {
  decreases id
  claim if result { other <= id < @nodes.size }

  node = @nodes.get(id) else return false
  id == other or any parent in node.parents { parent < id and @holds(parent, other) }
}

// Whether a node holds one that was generated from the source.
pub spec fn Ancestry.is_generated_from(self, id: NodeId, source: NodeId) -> Bool {
  any origin: NodeId { @holds(id, origin) and @nodes[origin].sources().has(source) }
}

// Whether the set has each of the node's parents and sources that has a provenance.
pub spec fn Ancestry.has_inputs_in(self, id: NodeId, ids: Set<NodeId>) -> Bool {
  node = @nodes.get(id) else return false
  (every parent in node.parents { ids.has(parent) or @nodes[parent].provenance is none })
    and every source in node.sources() { ids.has(source) or @nodes[source].provenance is none }
}

// Whether one of the `others` is among the node's ancestors.
pub spec fn Ancestry.came_of_any(self, id: NodeId, others: Set<NodeId>) -> Bool {
  decreases id

  node = @nodes.get(id) else return false
  any parent in node.parents {
    parent < id and (others.has(parent) or @came_of_any(parent, others))
  }
}

pub spec fn Ancestry.has_children_in(self, id: NodeId, ids: Set<NodeId>) -> Bool {
  @nodes.get(id) is some(node) and every child: NodeId {
    if node.fate.leads_to(child) { ids.has(child) }
  }
}

pub spec fn is_origin(nodes: [Node], id: NodeId, step: StepId, role: Str) -> Bool {
  nodes.get(id) is some(node)
    and node.parents.is_empty()
    and node.step == step
    and node.role == role
}

pub spec fn is_child(nodes: [Node], child: NodeId, parent: NodeId) -> Bool {
  parent < child < nodes.size and nodes[child].parents.has(parent)
}

pub spec fn is_among(siblings: Siblings, id: NodeId) -> Bool {
  any _, ids in siblings { ids.has(id) }
}

pub spec fn Fate.leads_to(self, id: NodeId) -> Bool {
  match self {
    :became(child) => child == id
    :split(_, pieces) => is_among(pieces, id)
    :present | :removed(_) => false
  }
}

pub spec fn has_sibling(siblings: Siblings, role: Str, id: Int) -> Bool {
  siblings.get(role) is some(ids) and any sibling in ids { sibling == id }
}

// Whether this is the fate of a parent of the node, which that step made with that role.
pub spec fn Fate.made(self, id: NodeId, step: StepId, role: Str) -> Bool {
  match self {
    :became(child) => child == id
    :split(split_by, pieces) => split_by == step and has_sibling(pieces, role, id)
    :present | :removed(_) => false
  }
}

pub spec fn Fate.is_before(self, step_count: Int) -> Bool {
  match self {
    :split(step, _) | :removed(step) => step < step_count
    :present | :became(_) => true
  }
}

pub spec fn Ancestry.is_present(self, id: NodeId) -> Bool {
  id < @nodes.size and @nodes[id].fate is :present
}

pub spec fn Ancestry.exists_before(self, id: NodeId, horizon: Int) -> Bool {
  @is_made_before(id, horizon) and not @nodes[id].fate.happens_before(@nodes, horizon)
}

pub spec fn Ancestry.is_gone_before(self, id: NodeId, horizon: Int) -> Bool {
  @is_made_before(id, horizon) and @nodes[id].fate.happens_before(@nodes, horizon)
}

pub spec fn Ancestry.is_made_before(self, id: NodeId, horizon: Int) -> Bool {
  id < @nodes.size and @nodes[id].step < horizon
}

// Whether the node was gone by the time that one of the others had been made.
pub spec fn Ancestry.ended_by_any(self, id: NodeId, others: [NodeId]) -> Bool {
  any other in others {
    @nodes.get(other) is some(node) and @is_gone_before(id, node.step + 1)
  }
}

pub spec fn Fate.happens_before(self, nodes: [Node], horizon: Int) -> Bool {
  match self {
    :present => false
    :became(child) => nodes.get(child) is some(heir) and heir.step < horizon
    :split(step, _) | :removed(step) => step < horizon
  }
}

// Whether this step can work on the node.
spec fn Ancestry.is_ready(self, id: NodeId, step: StepId) -> Bool {
  @is_present(id) and @nodes[id].step < step
}

pub spec fn Change.takes(self, id: NodeId) -> Bool {
  match self {
    :created(_) | :generated(_, _) => false
    :changed(node) | :split(node, _) | :removed(node) | :kept(node) => node == id
    :merged(nodes) => nodes.has(id)
  }
}

// Whether the changes work on parts that exist, and no two on the same one.
pub spec fn Ancestry.allows(self, changes: [Change]) -> Bool {
  every at, change in changes {
    change is not :merged([])
      and (if change is :generated(sources, _) {
        not sources.is_empty() and every id in sources { @is_present(id) }
      })
      and every id: NodeId {
        if change.takes(id) {
          @is_present(id) and every earlier in 0..at { not changes[earlier].takes(id) }
        }
      }
  }
}

// Whether it still has the earlier tree's steps, and its nodes as they were born.
pub spec fn Ancestry.extends(self, before: Ancestry) -> Bool {
  before.steps.size <= @steps.size
    and before.nodes.size <= @nodes.size
    and (every step in 0..before.steps.size { @steps.key_at(step) == before.steps.key_at(step) })
    and every id, node in before.nodes {
      @nodes[id].step == node.step
        and @nodes[id].role == node.role
        and @nodes[id].parents == node.parents
        and @nodes[id].sources() == node.sources()
    }
}

// Whether it has `count` more nodes, which are present in place of the `ended` ones.
spec fn Ancestry.has_added(self, before: Ancestry, count: Int, ended: [NodeId]) -> Bool {
  @extends(before)
    and @steps.size == before.steps.size
    and @keeps_the_past(before)
    and @nodes.size == before.nodes.size + count
    and every id in 0..@nodes.size {
      @is_present(id) == (id >= before.nodes.size or (before.is_present(id) and not ended.has(id)))
    }
}

// Whether what existed before the last step still did.
spec fn Ancestry.keeps_the_past(self, before: Ancestry) -> Bool {
  every id: NodeId {
    if before.exists_before(id, @steps.size - 1) { @exists_before(id, @steps.size - 1) }
  }
}

// Whether these nodes were born as the change says.
pub spec fn Ancestry.came_of(self, change: Change, step: StepId, ids: [NodeId]) -> Bool {
  match change {
    :created(role) =>
      ids is [id] and is_origin(@nodes, id, step, role) and @nodes[id].sources().is_empty()
    :generated(sources, role) =>
      ids is [id] and is_origin(@nodes, id, step, role) and @has_sources(id, sources)
    :changed(node) => ids is [id] and @has_parents(id, [node])
    :split(whole, roles) => ids.size == roles.size and every id in ids { @has_parents(id, [whole]) }
    :merged(nodes) => ids is [id] and @has_parents(id, nodes)
    :removed(_) => ids.is_empty()
    :kept(node) => ids is [id] and id == node
  }
}

spec fn Ancestry.has_sources(self, id: NodeId, sources: [NodeId]) -> Bool {
  id < @nodes.size
    and @nodes[id].sources().size == sources.size
    and every source: NodeId { @nodes[id].sources().has(source) == sources.has(source) }
}

pub spec fn Ancestry.has_parents(self, id: NodeId, parents: [NodeId]) -> Bool {
  id < @nodes.size and @nodes[id].parents == parents
}

// Whether each change that has results has put them in place of its inputs.
pub spec fn Ancestry.has_applied(
  self,
  before: Ancestry,
  changes: [Change],
  results: [List<NodeId>],
) -> Bool {
  results.size <= changes.size
    and (every at, ids in results {
      @came_of(changes[at], before.steps.size, ids) and every id in ids {
        changes[at] == :kept(id) or before.nodes.size <= id < @nodes.size
      }
    })
    and has_no_repeats(results)
    and every id: NodeId {
      @is_present(id)
        == ((any ids in results { ids.has(id) })
          or (before.is_present(id) and every at in 0..results.size { not changes[at].takes(id) }))
    }
}

pub spec fn has_no_repeats(lists: [List<NodeId>]) -> Bool {
  every a, ids in lists {
    every b, others in lists {
      every i, id in ids {
        every j, other in others { id != other or (a == b and i == j) }
      }
    }
  }
}
