// What a generating step says that it did, and the check that this makes sense.

// The caller's number for a part. It only has to be unique among the parts that exist at one time.
pub type Part = Int

// A step's events happen all at once. A part that goes in has its number from before the step, and
// one that comes out has its number from after it. Parts that no event mentions stay as they are.
//
// A role says what a new part is to the step that made it, such as "top" or "left of the blade".
// It may be empty, and several parts may share one.
pub type Event =
  | created(part: Part, role: Text)
  | changed(before: Part, after: Part)
  | split(whole: Part, pieces: List<(Part, Text)>)
  | merged(parts: List<Part>, whole: Part)
  | removed(Part)
  | renumbered(before: Part, after: Part)

pub type ReportError =
  | repeated_step(Text)
  | unknown_part(Part)
  | used_twice(Part)
  | number_in_use(Part)
  | split_into_nothing(Part)
  | merged_from_nothing(Part)

ReportError is Shown {
  fn text(self) -> Text {
    match self {
      :repeated_step(name) => "there is already a step named {name}"
      :unknown_part(part) => "there is no part {part}"
      :used_twice(part) => "part {part} goes into this step twice"
      :number_in_use(part) => "two parts would have the number {part} after this step"
      :split_into_nothing(part) => "part {part} is split into no pieces"
      :merged_from_nothing(part) => "part {part} is merged from no parts"
    }
  }
}

pub fn Event.inputs(self) -> List<Part> {
  match self {
    :created(_, _) => []
    :changed(part, _) | :renumbered(part, _) | :split(part, _) | :removed(part) => [part]
    :merged(parts, _) => parts
  }
}

pub fn Event.outputs(self) -> List<Part> {
  match self {
    :created(part, _) | :changed(_, part) | :renumbered(_, part) | :merged(_, part) => [part]
    :split(_, pieces) => pieces.map(((part, _)) => part)
    :removed(_) => []
  }
}

// Fails unless the events can all happen to the parts that exist.
pub fn validate(events: [Event], exists: fn(Part) -> Bool) fails ReportError {
  var used = Set<Part>(), made = Set<Part>()
  for event in events {
    if event is :split(whole, []) { fail :split_into_nothing(whole) }
    if event is :merged([], whole) { fail :merged_from_nothing(whole) }
    for part in event.inputs() {
      if not exists(part) { fail :unknown_part(part) }
      if not used.add(part) { fail :used_twice(part) }
    }
  }

  for event in events {
    for part in event.outputs() {
      stays = exists(part) and not used.has(part)
      if stays or not made.add(part) { fail :number_in_use(part) }
    }
  }
}
