# Reviews

Bugs 1 to 3 below have since been fixed. So have the limits on an update that moves a note to its
neighbor, and on a piece of a deleted merge. Bugs 4 and 5 are still open.

## 2027-01-08, at 6d5985c

I drove the built package from a caller that isn't committed. It ran about two million random
designs with edits and updates, against a model that knows where each bit of a face went, in
shuffled orders, with and without shared roles and hints. I also tried limits that README.md names,
odd text, the extreme part numbers and large histories. Nothing panicked, the same steps always
found their part, and where all roles differ, no answer was wrong. I didn't try references from
earlier releases.

### Bugs, worst first

**1. A sure answer has a piece that may hold none of the selection, if the hole has a look-alike.**
Both regenerations start with "drill", which creates 1 ("row 1") and 2 ("row 2") in the role "wall".

```stet
first.record("slot", [:split(1, [(3, "upper"), (4, "lower")])])
first.describe(3, ["near"])
note = first.refer(3)

second.record("notch", [:split(1, [(5, "left"), (6, "right")])])
second.record("slot", [:split(5, [(7, "upper")]), :split(6, [(8, "lower")])])
second.record("heal", [:merged([7, 8], 9)])
second.record("groove", [:split(9, [(10, "in"), (11, "out")])])
second.describe(10, ["near"])
second.describe(11, ["far"])
```

- Right: `:ambiguous([10, 11])`, which is the answer without hole 2. Part 9 holds the lower half
  too, so 11 may be just that. README.md says that you're asked about them all "when an
  edit merges it and cuts the result".
- Seen: `second.resolve(note)` is `:pieces([10, 11])`. It's the same if every split has two pieces:
  5 into "upper" and "lower", 6 into two "lower", and "heal" merges those two with the upper one.
- A note on a chamfer generated from 3 goes to `:one(21)`, if the edit generates just 21, from 11.
  Without hole 2, that's `:ambiguous([21])`.

**2. A hole that's still there is reported as removed, by a step that ran before it was selected.**
"block" creates 9 ("top"). "drill" creates 1 and 2 ("wall"), both described "M6". "plug" removes 1.
Select 2. Then add "blend", which merges 2 and 9 into 10, and describe 10 as "top".

- Right: `:ambiguous([10])`, as it is if 10 isn't described, or else `:one(10)`. Under "A removed
  look-alike that fits", README.md says that survivors are ambiguous, and under "Hints that another
  look-alike has too", that an edit to them gives an ambiguity. No hints changed hands.
- Seen: `:lost(:removed_by("plug"))`. It's the same if 1 is "M6" and "threaded". A note on a chamfer
  of 2, which is now generated from 10, is `:lost(:not_created)`.
- NOTES.md's line "A look-alike is reported as lost if the part with its hints was removed" could be
  read to allow this. But its line on look-alikes that hints didn't settle says ambiguous.

**3. Updating the notes on a plate with 1,000 holes takes six minutes.** "drill" creates n holes in
the role "wall", each with its own hint. "cap" generates one face from them all. "rim" generates an
edge from the cap and each hole, each in a different role. Put a note on each rim.

- Right: seconds. It's 1.5 s to select and 1.6 s to update if the holes have different roles, and
  the ticket asks for a second or two for 20,000 parts with different roles.
- Seen, for n = 1,000: 233 s to select, and 346 s to update with nothing edited. For 200 and 400 an
  update takes 3 s and 22 s, so it grows with the cube. README.md gives the cost of one call on the
  cap, but not that every note on something generated from it pays that again.

**4. An update with nothing to change gives an unequal reference, if events come in another order.**
"sketch" creates 1 ("a") and 2 ("b"), and "corner" generates 3 from both. Select 3. Regenerate with
the sketch's two events listed the other way round, and update.

- Right: an equal reference. README.md says "It's equal to the old one if there's nothing to
  change", and a caller would go by that to tell whether a document needs saving.
- Seen: an unequal one, which changes back at the next update in the first order. Its answers are
  right. NOTES.md allows two selections to differ in this way, but doesn't say so of updates.

### Known limits that could hurt a user, for the owner to decide

README.md or NOTES.md names each of these, and I saw each. Holes share the role "wall".

- **An update lets a note move to its neighbor for good.** Holes "row 1" and "row 2": select 1. Just
  "row 1": update. Just "row 2": the answer is that hole, and update. With both back it's `:one(2)`.
  Without updates the note is ambiguous, and then back on 1. Switching between two variants of a
  design is enough, though rule 15 says that rule 4 still holds.
- **Undoing an edit can lose an updated note.** Update a note on a created face once the face is
  generated. If it's then created again, as by an older modeler, the note is `:not_created`.
- **A note on a part that's been merged never learns its hints,** though its answer is one part.
  The ticket's first complaint remains for those notes: add a second hole, and you're asked.
- **An update before `describe` erases the hints,** with no warning.
- **A merge of other holes is taken for yours.** Of four holes with different hints, weld 1 and 2,
  describe that as "wide" and select it. Weld 3 and 4 instead, described the same: it's `:one`.
- **A note follows a step that's moved to an exact look-alike.** Chamfer the first of two
  undescribed holes, and then the second instead: it's `:one`, on the new chamfer.
- **A hole that's removed before it's described gives its note away,** as `:one`, to another that
  now has its hints.
- **A sure answer can leave out some of your part.** Select the "left" piece, described "near". If
  its split now makes two "left" pieces, "near" and "far", the answer is just the first, and an
  update takes it. Likewise if yours was a piece of a hole merged with a face, and the merge is
  deleted: the hole's piece is chosen, and a face that's described otherwise is dropped.
- **An ambiguity can list only the wrong hole.** Holes "M6" and "M6", "threaded": select the first,
  merge it with a face and describe the result otherwise. Only the second hole is offered.
- **A saved reference with one changed letter** ("row 1" to "row 2") is sure of another hole.
- **Time grows with the square** for notes on look-alikes (4 s to update 4,000), and on parts that
  are merged into one (4 s for 20,000, which README.md doesn't list).

## 2027-01-08, at 5b53d2e

I looked where the review above didn't, through callers that aren't committed. Its bugs aren't
repeated here, and the code hasn't changed since.

- **Earlier releases.** I built the package as each of the seven earlier tickets left it, and loaded
  about 300,000 of their references here, as JSON and as bytes. With the same steps, each answer
  included its part. After edits, each update kept its answer, and a second one changed nothing.
- **Growth.** I timed about 6,500 random features that are repeated up to 160 times, which found
  the bug below.
- **Answers.** I checked about five million after random edits, on designs with one or two sources
  for a part, shuffled events, or an update and then an undo. Order changed no answer. I read the
  smallest wrong answers of each kind. They came of limits, and the new ones are listed below.
- **Other things.** A saved reference that's cut short at any byte is refused. The demo runs, and
  the package works in a program that adds it with `stet add`.

### Bug

**5. One note takes minutes, on a face that holes are blended into between its cuts.** "block"
creates 0 ("top"). "drill" creates 1 to n in the role "wall", each described as "row {i}". Then:

```stet
for i in 1..=n {
  history.record("pad {i}", [:generated([0], -1, "face")])
  history.record("blend {i}", [:merged([0, -1, i], 0)])
  history.record("cut {i}", [:split(0, [(0, "rest"), (i, "offcut")])])
}
```

Select 0, and resolve and update it in the same history. Without the pads, "blend" merges 0 and i.

| Design | n | `refer` | `resolve` | `update` | All three, if the holes have different roles |
|-|-|-|-|-|-|
| With pads | 125 | 3.7 s | 1.7 s | 5.6 s | 0.2 s |
| With pads | 250 | 46 s | 26 s | 71 s | 0.7 s |
| Without | 500 | 3.2 s | 2.7 s | 6.1 s | 0.005 s |
| Without | 1,000 | 25 s | 27 s | 43 s | 0.008 s |

- Right: a second or so. README.md says that a single call may grow with the square in odd cases,
  and that "a thousand of each takes under a second".
- Seen: the times above, with right answers. A single call grows with the cube, and with the fourth
  power if there are pads. Unlike bug 3, this takes just one note, and needs no generated part.

### More limits that could hurt a user, for the owner to decide

I saw each of these. Holes share the role "wall".

- **A piece of a deleted merge can be reported as removed while some of it remains.** Holes "row 1"
  and "row 2". Blend the second with the top, slot that, and select the "lower" piece, described
  "near". Now there's no blend, and the slot cuts the hole and the top. The hole's lower piece is
  "far", and the top's is "near" and is plugged. It's `:lost(:removed_by("plug"))`, but without
  hole 1 it's `:one`, on the hole's piece. README.md's limit only says that one part may be chosen,
  and rule 8 forbids a loss while a piece remains.
- **A weld of other holes takes the note of a hole that's gone.** Holes "row 1" and "row 2": select
  the second. With holes "row 1" and "row 3" you're asked, but once those two are welded it's `:one`,
  though neither had your hints. Likewise, a note on a weld of "row 1" and "row 2" is `:one` on a
  lone hole, "row 3".
- **Describing the holes doesn't keep a chamfer's note on its hole, if they're slotted first.** Slot
  "row 1" and "row 2", leave the pieces undescribed, chamfer the first hole's upper piece and select
  the chamfer. Now plug both pieces of that hole, and chamfer the second's instead. It's `:one`, on
  the new chamfer, and an update takes it. README.md's "Describe the sources" has to mean the pieces.
- **A reference from the first three releases can be sure of the wrong hole.** With the first
  release, drill holes "M6", "threaded" and "M6", plug the first and select the second. Today the
  same steps give an ambiguity, so no update ever mends it. With just the first hole, unplugged,
  it's `:one`, and an update takes that hole. A new reference is ambiguous there. NOTES.md allows
  this, but README.md only warns of ambiguities.
- **A document that an older release saves again loses its sources for good.** Put a note on the
  fillet of line 1, and have a release with no generated parts load and save its JSON. Move the
  fillet to line 2: today's answer is `:one`, where it would have been lost, and an update takes it.
- **Memory grows with the square for a part that's generated from many exact look-alikes.** One note
  on a cap over undescribed holes takes 1.8 GB for 4,000, and 7 GB for 8,000, where an update takes
  87 s. It's 25 MB if the holes are described. README.md only warns of the time.
