// A reference doesn't say which look-alikes a source was merged from, so the reports can't say
// whether its match holds more or less.
import json
import lineage { History, Reference }
import ../helpers/shapes { cut, drilled, followed_by, hinted, painted, plugged, slotted }

// Some of four walls are welded into 6, whose coat is 40.
fn welded(parts: [Int]) -> History {
  history = followed_by(drilled([["a"], ["b"], ["c"], ["d"]]), "weld", [:merged(parts, 6)])
  painted(hinted(history, [(6, "wide")]), [6])
}

fn rewelded() -> History { welded(each([1, 2, 3], [1, 2], [1, 2, 4])) }

test "a new split is ambiguous if the source may have been merged from other look-alikes" {
  (coat, edited) = (welded(each([1, 2], [1, 2, 3])).refer(40), rewelded())
  expect edited.resolve(coat) == :one(40)
  expect slotted(edited, [40], 30).resolve(coat) == :ambiguous([30, 31])
  expect plugged(slotted(edited, [40], 30), [31]).resolve(coat) == :ambiguous([30])
  expect followed_by(slotted(edited, [40], 30), "heal", [:merged([30, 31], 7)]).resolve(coat)
    == :one(7)
}

// The last release that took every sure match for the whole part saved this, for the upper
// piece 30.
const saved_upper: Str = embed "../references/on_weld.json"

test "so is a deleted split, but a note stays on its own piece" {
  upper = json.decode<Reference>(saved_upper)
  expect slotted(welded([1, 2, 3]), [40], 30).refer(30) == upper
  edited = rewelded()
  expect edited.resolve(upper) == :ambiguous([40])
  expect slotted(edited, [40], 30).resolve(upper) == :one(30)
}

fn varnished(history: History) -> History {
  followed_by(history, "varnish", [:generated([40], 50, "film")])
}

test "what's generated from such a match is in the same doubt" {
  (before, edited) = (varnished(welded([1, 2, 3])), varnished(rewelded()))
  expect edited.resolve(before.refer(50)) == :one(50)
  expect slotted(edited, [50], 30).resolve(before.refer(50)) == :ambiguous([30, 31])
  expect edited.resolve(slotted(before, [50], 30).refer(30)) == :ambiguous([50])
}

test "a source that's still merged from all its look-alikes leaves no doubt" {
  all = welded([1, 2, 3, 4])
  expect slotted(all, [40], 30).resolve(all.refer(40)) == :pieces([30, 31])
  expect all.resolve(slotted(all, [40], 30).refer(30)) == :one(40)
}

test "one that's now merged from them all holds no less" {
  (before, all) = (welded([1, 2]), welded([1, 2, 3, 4]))
  expect slotted(all, [40], 30).resolve(before.refer(40)) == :ambiguous([30, 31])
  expect all.resolve(slotted(before, [40], 30).refer(30)) == :one(40)
}

fn picked_walls(picks: Int) -> List<Int> { [1, 2, 3, 4].filter(n => ((picks >> (n - 1)) & 1) == 1) }

test "whichever walls are welded before and after an edit, a sure answer holds the selection" {
  (was, now) = (picked_walls(each(1..16)), picked_walls(each(1..16)))

  // A lone wall whose hints change hands looks renumbered, as README.md says.
  if was.size == 1 { return }
  (before, edited) = (welded(was), welded(now))
  if slotted(edited, [40], 30).resolve(before.refer(40)) is :pieces(_) {
    expect now.all(wall => was.has(wall))
  }

  if edited.resolve(slotted(before, [40], 30).refer(30)) is :one(_) {
    expect was.all(wall => now.has(wall))
  }
}

// Half of wall 1 is welded to wall 2, or else all of it is.
fn half_welded(is_cut: Bool) -> History {
  holes = if is_cut {
    hinted(cut(drilled([["a"], ["b"]]), 1), [(5, "rest")])
  } else {
    drilled([["a"], ["b"]])
  }

  history = followed_by(holes, "weld", [:merged([if is_cut { 4 } else { 1 }, 2], 6)])
  painted(hinted(history, [(6, "wide")]), [6])
}

test "a source whose look-alikes were cut in different ways may hold more" {
  (before, edited) = (half_welded(true), half_welded(each(true, false)))
  expect edited.resolve(before.refer(40)) == :one(40)
  expect slotted(edited, [40], 30).resolve(before.refer(40)) == :ambiguous([30, 31])
  expect slotted(edited, [40], 30).resolve(slotted(before, [40], 30).refer(30)) == :one(30)
}
