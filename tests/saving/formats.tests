// References are saved as JSON or bytes.
import bytes
import json { Json }
import lineage { Reference }
import ../helpers/shapes { drilled, slotted_block }

data Note is Json { text: Text, face: Reference }

test "a reference can be saved inside the caller's own record" {
  saved = json.encode(Note { text: "polish", face: slotted_block().refer(4) })
  expect slotted_block().resolve(json.decode<Note>(saved).face) == :one(4)
}

test "a reference can be saved as bytes" {
  reference = slotted_block().refer(4)
  expect bytes.try_decode<Reference>(bytes.encode(reference)) == reference
}

test "a hint may be any text" {
  hint = "Ø6 \"deep\"\nthreaded"
  saved = json.encode(drilled([[hint], ["M8"]]).refer(1))
  expect drilled([["M8"], [hint]]).resolve(json.decode<Reference>(saved)) == :one(2)
}
