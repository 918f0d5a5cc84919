// A step that used to report its parts as created now generates them.
import bytes
import codec
import json
import lineage { Event, History, Reference }
import ../helpers/shapes { extruded, followed_by, lettered, sketch, with_created_sides }

// The last release that had no generated parts saved these, for the lettered face 11.
const saved_json: Str = embed "../references/created_side.json"
const saved_bytes = "ggSNFsCCq1OreqEDBgf6w0vdoQTmPQRPXtHB9kRzaWRlAWHgAwBHZXh0cnVkZWCCsWN2fOBhQWE="

test "a saved reference to a created part finds it once it's generated" {
  reference = json.decode<Reference>(saved_json)
  expect bytes.try_decode<Reference>(try codec.from_base64(saved_bytes)) == reference
  expect lettered(with_created_sides()).refer(11) == reference
  expect lettered(extruded(sketch())).resolve(reference) == :one(11)
}

test "generated parts only count as created in a role in which the step creates nothing" {
  before = followed_by(sketch(), "extrude", [:created(11, "side"), :created(12, "cap")])
  after = followed_by(sketch(), "extrude", [
    :generated([1], 11, "side"),
    :generated([1], 12, "cap"),
    :created(13, "side"),
  ])
  expect after.resolve(before.refer(11)) == :one(13)
  expect after.resolve(before.refer(12)) == :one(12)
}

test "a reference to a generated part doesn't find a created one" {
  reference = lettered(extruded(sketch())).refer(11)
  expect lettered(with_created_sides()).resolve(reference) == :lost(:not_created)
}

test "a part follows a source that was created, and is now generated" {
  events: List<Event> = [:generated([11], 21, "copy"), :generated([12], 22, "copy")]
  reference = followed_by(lettered(with_created_sides()), "pattern", events).refer(22)
  expect followed_by(lettered(extruded(sketch())), "pattern", events).resolve(reference) == :one(22)
}

test "a tie between created parts is still broken once they're generated" {
  reference = followed_by(with_created_sides(), "draft", [:changed(12, 12)]).refer(12)
  expect followed_by(extruded(sketch()), "draft", [:changed(12, 12)]).resolve(reference) == :one(12)
  expect extruded(sketch()).resolve(reference) == :ambiguous([11, 12, 13])
}
