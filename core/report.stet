// What a generating step says that it did, and the check that this makes sense.

import ./ancestry { NodeId }

// The caller's number for a part. It only has to be unique among the parts that exist at one time.
pub type Part = Int

// A step's events happen all at once. A part that goes in has its number from before the step, and
// one that comes out has its number from after it. Parts that no event mentions stay as they are.
//
// A role says what a new part is to the step that made it, such as "top" or "left of the blade".
// It may be empty, and several parts may share one.
//
// A generated part's sources have their numbers from before the step too. They aren't used up.
pub type Event =
  | created(part: Part, role: Text)
  | generated(sources: List<Part>, part: Part, role: Text)
  | changed(before: Part, after: Part)
  | split(whole: Part, pieces: List<(Part, Text)>)
  | merged(parts: List<Part>, whole: Part)
  | removed(Part)
  | renumbered(before: Part, after: Part)

pub type ReportError =
  | repeated_step(Text)
  | unknown_part(Part)
  | used_twice(Part)
  | number_in_use(Part)
  | split_into_nothing(Part)
  | merged_from_nothing(Part)
  | generated_from_nothing(Part)

ReportError is Shown {
  fn text(self) -> Text {
    match self {
      :repeated_step(name) => "there is already a step named {name}"
      :unknown_part(part) => "there is no part {part}"
      :used_twice(part) => "part {part} goes into this step twice"
      :number_in_use(part) => "two parts would have the number {part} after this step"
      :split_into_nothing(part) => "part {part} is split into no pieces"
      :merged_from_nothing(part) => "part {part} is merged from no parts"
      :generated_from_nothing(part) => "part {part} is generated from no sources"
    }
  }
}

pub fn Event.inputs(self) -> List<Part> {
  claim result == @used()

  match self {
    :created(_, _) | :generated(_, _, _) => []
    :changed(part, _) | :renumbered(part, _) | :split(part, _) | :removed(part) => [part]
    :merged(parts, _) => parts
  }
}

pub fn Event.outputs(self) -> List<Part> {
  claim result == @made()

  match self {
    :created(part, _) | :changed(_, part) | :renumbered(_, part) | :merged(_, part) => [part]
    :generated(_, part, _) => [part]
    :split(_, pieces) => pieces.map(((part, _)) => part)
    :removed(_) => []
  }
}

// Fails unless the events can all happen to the parts that exist.
pub fn validate(events: [Event], existing: Map<Part, NodeId>) fails ReportError {
  claim succeeds == is_possible(events, existing)

  for event in events {
    if event is :generated(sources, part, _) { check_sources(sources, part, existing) }
  }

  check_outputs(events, existing, checked_inputs(events, existing))
}

fn check_sources(sources: [Part], part: Part, existing: Map<Part, NodeId>) fails ReportError {
  claim succeeds == are_sound_sources(sources, existing)

  if sources.is_empty() { fail :generated_from_nothing(part) }
  var seen = Set<Part>()
  for source in sources {
    if not existing.has(source) { fail :unknown_part(source) }
    if not seen.add(source) { fail :used_twice(source) }
  }
}

fn checked_inputs(events: [Event], existing: Map<Part, NodeId>) -> Set<Part> fails ReportError {
  claim succeeds == has_sound_inputs(events, existing)
  claim if succeeds {
    every part: Part { result.has(part) == uses(events, part) }
  }

  var used = Set<Part>()
  for at, event in events {
    invariant every part: Part {
      used.has(part) == any done in 0..at { events[done].used().has(part) }
    }

    if event is :split(whole, []) { fail :split_into_nothing(whole) }
    if event is :merged([], whole) { fail :merged_from_nothing(whole) }
    spec before = used
    parts = event.inputs()
    for i, part in parts {
      invariant every other: Part {
        used.has(other) == (before.has(other) or any j in 0..i { parts[j] == other })
      }

      invariant every j in 0..i {
        existing.has(parts[j]) and not before.has(parts[j]) and is_first(parts, j)
      }

      if not existing.has(part) { fail :unknown_part(part) }
      if not used.add(part) { fail :used_twice(part) }
    }
  }

  used
}

fn check_outputs(events: [Event], existing: Map<Part, NodeId>, used: Set<Part>) fails ReportError {
  proved require every part: Part { used.has(part) == uses(events, part) }
  claim succeeds == has_sound_outputs(events, existing)

  var made = Set<Part>()
  for at, event in events {
    invariant every done in 0..at { has_sound_outputs_at(events, done, existing) }
    invariant every part: Part {
      made.has(part) == any done in 0..at { events[done].made().has(part) }
    }

    prove if has_sound_outputs(events, existing) { has_sound_outputs_at(events, at, existing) }
    spec before = made
    parts = event.outputs()
    for i, part in parts {
      invariant every other: Part {
        made.has(other) == (before.has(other) or any j in 0..i { parts[j] == other })
      }

      invariant every j in 0..i {
        (used.has(parts[j]) or not existing.has(parts[j]))
          and not before.has(parts[j])
          and is_first(parts, j)
      }

      stays = existing.has(part) and not used.has(part)
      if stays or not made.add(part) { fail :number_in_use(part) }
    }
  }
}

// The terms that claims about reports are written in.

pub spec fn Event.used(self) -> [Part] {
  match self {
    :created(_, _) | :generated(_, _, _) => []
    :changed(part, _) | :renumbered(part, _) | :split(part, _) | :removed(part) => [part]
    :merged(parts, _) => parts
  }
}

pub spec fn Event.made(self) -> [Part] {
  match self {
    :created(part, _) | :changed(_, part) | :renumbered(_, part) | :merged(_, part) => [part]
    :generated(_, part, _) => [part]
    :split(_, pieces) => pieces.map(((part, _)) => part)
    :removed(_) => []
  }
}

pub spec fn uses(events: [Event], part: Part) -> Bool {
  any event in events { event.used().has(part) }
}

pub spec fn makes(events: [Event], part: Part) -> Bool {
  any event in events { event.made().has(part) }
}

pub spec fn is_possible(events: [Event], existing: Map<Part, NodeId>) -> Bool {
  has_sound_inputs(events, existing)
    and has_sound_outputs(events, existing)
    and every event in events {
      if event is :generated(sources, _, _) { are_sound_sources(sources, existing) }
    }
}

spec fn are_sound_sources(sources: [Part], existing: Map<Part, NodeId>) -> Bool {
  not sources.is_empty()
    and every at, source in sources { existing.has(source) and is_first(sources, at) }
}

spec fn has_sound_inputs(events: [Event], existing: Map<Part, NodeId>) -> Bool {
  every at in 0..events.size { has_sound_inputs_at(events, at, existing) }
}

spec fn has_sound_outputs(events: [Event], existing: Map<Part, NodeId>) -> Bool {
  every at in 0..events.size { has_sound_outputs_at(events, at, existing) }
}

// The event isn't an empty split or merge, and each part that goes in exists and hasn't yet gone
// in.
spec fn has_sound_inputs_at(events: [Event], at: Int, existing: Map<Part, NodeId>) -> Bool {
  event = events.get(at) else return false
  event is not :split(_, []) and event is not :merged([], _) and every i, part in event.used() {
    existing.has(part)
      and is_first(event.used(), i)
      and every earlier in 0..at { not events[earlier].used().has(part) }
  }
}

// Each number that comes out is new or was freed by this step, and hasn't yet come out.
spec fn has_sound_outputs_at(events: [Event], at: Int, existing: Map<Part, NodeId>) -> Bool {
  event = events.get(at) else return false
  every i, part in event.made() {
    (uses(events, part) or not existing.has(part))
      and is_first(event.made(), i)
      and every earlier in 0..at { not events[earlier].made().has(part) }
  }
}

pub spec fn is_first(parts: [Part], at: Int) -> Bool {
  0 <= at < parts.size and every earlier in 0..at { parts[earlier] != parts[at] }
}

// What each part of one regeneration is numbered in another.
pub type Renumbering = Map<Part, Part>

// Whether it's the other event, with its inputs renumbered by `before` and its outputs by `after`.
pub spec fn Event.is_renumbering_of(
  self,
  other: Event,
  before: Renumbering,
  after: Renumbering,
) -> Bool {
  are_renumbered(@used(), other.used(), before)
    and are_renumbered(@made(), other.made(), after)
    and match other {
      :created(_, role) => self is :created(_, same) and same == role
      :generated(sources, _, role) =>
        self is :generated(own, _, same) and same == role and are_renumbered(own, sources, before)
      :changed(_, _) => self is :changed(_, _)
      :split(_, pieces) => self is :split(_, same)
        and same.size == pieces.size
        and every at, piece in pieces { same[at].1 == piece.1 }
      :merged(_, _) => self is :merged(_, _)
      :removed(_) => self is :removed(_)
      :renumbered(_, _) => self is :renumbered(_, _)
    }
}

spec fn are_renumbered(parts: [Part], others: [Part], numbers: Renumbering) -> Bool {
  parts.size == others.size and every at, other in others { numbers.get(other) == parts[at] }
}
