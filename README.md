# lineage

References that survive regeneration. This Stet package names the parts of a generated result by
how they came to be, so that a selection or a note finds its part again after earlier steps are
edited. In CAD this is called topological naming, but the package knows nothing of geometry: a part
is just a number.

Add it with `stet add DIR you/lineage`, where DIR is this folder.

```stet
import json
import you/lineage { History, Reference }

fn main() {
  var first = History.new()
  first.record("block", [:created(1, "top"), :created(2, "bottom")])
  saved = json.encode(first.refer(1))  // Keep this with the note.

  // The shape is rebuilt with a slot across its top, and its faces get other numbers.
  var second = History.new()
  second.record("block", [:created(7, "bottom"), :created(8, "top")])
  second.record("slot", [:split(8, [(1, "left"), (2, "right")])])
  match second.resolve(json.decode<Reference>(saved)) {
    :one(face) => Console.print("on face {face}")
    :pieces(faces) => Console.print("on faces {faces}")  // This prints: on faces [1, 2]
    :ambiguous(faces) => Console.print("which of {faces}?")
    :lost(_) => Console.print("the face is gone")
  }
}
```

[demo/main.stet](demo/main.stet) is a longer program to start from.

## Recording a regeneration

Start a new `History` each time, and call `record(step, events)` for each step. A step's name has to
be unique and stay the same across edits, so use its id and not its position.

| Event | Meaning |
|-|-|
| `:created(part, role)` | A part with no ancestors |
| `:generated([source, …], part, role)` | It descends from its sources, but holds none of them |
| `:changed(before, after)` | The same part, altered |
| `:split(whole, [(piece, role), …])` | One part became several |
| `:merged([part, …], whole)` | Several parts became one |
| `:removed(part)` | The part is gone |
| `:renumbered(before, after)` | Only its number is different. This isn't part of its ancestry |

A step's events happen all at once, so it may swap or reuse numbers, and parts that it doesn't
mention stay as they are. If an operation splits parts and then merges the pieces, record it as two
steps. Sources have their numbers from before the step, in any order, and aren't used up: many parts
may share one, and another event may alter or remove it. A report that can't be true fails with a
`ReportError`.

You have two ways to tell parts apart, and both are compared as exact text.

- A **role** says what a part is to the step that made it, such as "top" or "left of the blade". It
  should mean the same thing whatever the step is applied to. Give siblings different roles wherever
  you can, since a role holds through all later splits and merges.
- **Hints** describe a part as it is now: `history.describe(part, ["row 2"])`. They're only used
  where ancestry leaves doubt, and a candidate has to have every hint that the selected part had, so
  choose facts that edits won't change. Describe the parts in each regeneration, before you select
  or resolve. The results of a split or a merge start with no hints.

Parts that ancestry can't tell apart are **look-alikes**. If one is cut up by a step that didn't cut
the selected part, its pieces stand or fall together. They fit the hints if the uncut part did, or
if any of them does. Otherwise a piece with no hints goes by those of the uncut part. So describe a
part straight after the step that makes it, before a later one can cut or remove it, and do so at
the same points in every regeneration.

## Selecting and resolving

`history.refer(part)` returns a `Reference`, which can be saved as JSON or bytes. It fails with
`:look_alikes(parts)` if another part has exactly the same ancestry and hints. `history.parts()`
lists the parts that exist. `history.resolve(reference)` returns one of these, and can also be
called between steps:

| Answer | Meaning | For example |
|-|-|-|
| `:one(part)` | It's this part, or is inside it | It was changed or merged, or its split was deleted |
| `:pieces(parts)` | Each of these holds some of it | It was split, or its merge was deleted |
| `:ambiguous(parts)` | Any of these may be wrong, so ask the user | It was merged with another, and that was split |
| `:lost(why)` | It's `:removed_by(step)`, or `:not_created` | The step that made it was deleted |

An ambiguity can have just one candidate, as when two parts looked alike and one was removed.

## Updating a reference

A reference only knows what was true when its part was selected. `history.update(reference)` returns
the one to save in its place, which goes by the hints that the part has now, and by its sources if
it's now generated. Call it for each note after each regeneration, once the parts are described.

```stet
var first = History.new()
first.record("drill", [:created(1, "wall")])
var note = first.refer(1)

// A later regeneration describes the hole.
var second = History.new()
second.record("drill", [:created(1, "wall")])
second.describe(1, ["row 1"])
note = second.update(note)  // Save this. It's equal to the old one if there's nothing to change.

var third = History.new()
third.record("drill", [:created(1, "wall"), :created(2, "wall")])
third.describe(1, ["row 2"])
third.describe(2, ["row 1"])
expect third.resolve(note) == :one(2)  // Without the update, this is :ambiguous([1, 2]).
```

It never fails or changes the history, and takes any reference that loads. In that history, the new
reference has the same answer as the old one, and updating it again changes nothing. It's usually
just what selecting the part again would give, so it doesn't grow with each update.

**A reference comes back as it was** in these cases, and a later regeneration may still update it:

- Its answer is pieces, a loss or an ambiguity, even with one candidate.
- Its answer is one part that holds more or less than yours. Yours was merged into it, your split
  was deleted, it's the last piece or merged part that's left, or a source was edited in such a way.
  If the update took that part for yours, undoing the edit would put the note on a neighbor too, or
  on just one piece. To move the note there for good, select that part.
- The part now has an exact look-alike, so it can't be selected.
- Its look-alikes are gone, and it has no hints to rule them out with.
- The part has no hints because a split into one piece dropped them, and still goes by the old ones.
- The reports leave doubt about what it holds. That can happen if it came of a merge of look-alikes,
  or if a source had exact look-alikes.

**Only its own hints are replaced** if it's just your part, but was made in another way. That's when
one of its splits now has a single piece, or when it's generated from all the pieces of a source.
The same goes if a split into one piece dropped a source's hints. The reference then keeps the
sources that it had, and learns no new ones, but does learn of new look-alikes.

**An update remembers that your part had look-alikes,** and that its sources did. Once a hole has
had any, when you selected it or when its reference was brought up to date, you're asked about a
lone hole that doesn't fit its hints. One that never had any is followed whatever its hints. Parts
that are all still made, and that their sources now tell apart, no longer count as look-alikes.

**It forgets old hints,** as selecting again does, even if your part isn't described now. And where
an answer is wrong by one of the limits below, an update makes that part yours.

## Generated parts

Report a face that's extruded from a line, a fillet on an edge or a copy of a face as generated.

```stet
history.record("sketch", [:created(1, "a"), :created(2, "b")])
history.record("extrude", [:generated([1], 11, "side"), :generated([2], 12, "side")])
history.record("corner", [:generated([11, 12], 20, "edge")])
history.record("fillet", [:removed(20), :generated([20], 21, "round")])
```

If an edit cuts line 1, a note on face 11 goes to the faces of both pieces. If the fillet moves to
an edge between other faces, a note on 21 is lost. A part's ancestry includes the hints that its
sources had just before its step, so chamfers on described holes needn't be described themselves.

Each source is resolved as if it had been selected, as of just before the generating step. A part
that the step now generates in your role **matches** if each of its sources is in one of those
answers, and each answer has one of its sources.

- The matches are sure if all those answers are, and otherwise ambiguous. Later steps then treat
  them as they do created parts.
- A match **holds more** than your part if one of your sources was merged with something else, or a
  split that made that source no longer cuts it. It's still sure, but is treated as a part that
  yours was merged into. So a split that didn't make your part gives an ambiguity, even if only one
  piece remains, and hints don't choose among its pieces.
- A match **holds less** if it came from only some of a source, after a new cut or a deleted merge.
  It's treated as a piece of your part. So a note on the whole part goes to it, but a note on a
  piece of a later split is ambiguous if that split no longer cuts it. If a match holds both more
  and less, that note is ambiguous even with the split, as it would be on a created part.
- What's generated from such a match holds more or less too.
- If nothing matches, those that have any source in the answers are ambiguous, whatever their hints.
  If there are none, your part is `:not_created`, even if its source was removed.
- Matches with the same sources are look-alikes, and so are those for a source that had exact
  look-alikes. Your part's own hints tell those apart. They settle no other doubt about sources, and
  never choose between what was generated from different new pieces of one.
- If a step no longer creates anything in a role, but generates parts in it, a reference to a
  created part takes those for created ones. It goes by their hints and not their sources, until you
  update it. The reverse is a loss.

## What hints can't settle

- **Hints that another look-alike has too.** "M6" doesn't single out a hole beside one that's "M6"
  and "threaded", or beside one with no hints. Its reference comes back under the same steps, but
  after an edit to those look-alikes it's ambiguous, even if only one of them is left.
- **A removed look-alike that fits.** The selected part may be the one that was removed, so the
  survivors are ambiguous. It's enough that it fitted before it was merged or split.
- **One that fits, and was removed before you selected your part.** It can't be told from yours
  after an edit, so you're asked while any look-alike remains, even if yours is gone. Once none
  does, the loss names the step that removed the last of them all.
- **Exact look-alikes.** A part whose ancestry and hints are exactly another's can't be selected.
- **Hints that change hands.** If an edit gives your hole's hints to another, and yours is no longer
  made or no longer has them, that looks like a renumbering, and the note follows the hints. Yours
  no longer has them if `describe` replaced them, or if it remains in a merged part that's described
  otherwise. If the other is removed, even by a step that ran before you selected yours, you're told
  of a loss. An edit that only swaps what happens to two holes with the same hints moves a note too.
- **A look-alike that was removed undescribed.** If your hole had look-alikes and is removed before
  it has been given your hints, the note goes to another that now has them. If it had no
  look-alikes, and a copy is made and removed undescribed, you're asked.
- **Which pieces of a cut are yours.** Hints never choose among the pieces of a cut that didn't make
  your part, or of a split that no longer has its role. If some may hold none of your part, you're
  asked about them all. That's so when an edit replaces its split with another, or merges it with
  anything else, even more of its own hole, and cuts the result. Hints still rule out other
  look-alikes. If your part's own split now makes more pieces with its role, those are look-alikes,
  and hints may choose one though another holds some of your part.
- **Which look-alikes your part was merged from.** If your hints only fit parts that came of no such
  merge, they're ignored, and you get what ancestry alone gives. But if two or more are still merged
  and the result has your hints, it's taken for your part, even if the merge now takes fewer
  look-alikes, other ones or other pieces of them.
- **Which of the merged parts a piece came from.** If your part is a piece of a merged one, and an
  edit deletes that merge, its hints are ignored, and you get what ancestry alone gives. That's also
  so if the merge only takes fewer parts, which looks like deleting one of two merges. But if it
  just rejoined pieces of one part, and another merge remains, deleting it looks like adding a cut.
  Hints then keep those pieces together, and still rule out other look-alikes.
- **Which exact look-alike your part was generated from.** Only your part's own hints can say, even
  if it's the only match. Without them it's a tie, which counts while the matches have the same
  ancestry and hints. So a note follows a step that's moved to a look-alike, if that's an exact one
  or the new part has your hints. Describe the sources to prevent that. If those look-alikes came of
  a cut whose pieces were then merged, or split by the source's own split, you may be asked about
  all that was generated from that cut.
- **Whether a source that was merged from look-alikes holds more or less.** If it was merged from
  only some of them, or from ones that were cut in different ways, hints can find it but can't say
  what's in it now. That includes a wall merged with its floor, in a row of holes. Its match is
  sure, but you're asked after a new split of it, even if the source wasn't edited. A note on a
  piece of it is ambiguous if that split is deleted, or if something else is merged in. Otherwise
  the note stays on the piece with its role, even if the merge now takes other look-alikes. Give
  them different roles to avoid this.
- **A tie whose sources were edited.** Look-alikes that hints didn't settle are ambiguous once their
  sources have another ancestry or other hints, as when a created source is now generated.
- **A merged part with a source in pieces.** If your part was merged from different kinds of part,
  and hints are needed, they only give a sure answer if it has a match from every piece.

## Saved references

- **They have no checksum.** One with a changed letter may name another part, so your storage has to
  catch damage.
- **Those from earlier releases still load,** but record less. Where one can't tell the same steps
  from an edit that removed or cut its part, it gives an ambiguity that includes the part, until
  that's selected again. This can happen if a look-alike that had fitted its hints was already
  removed (or, for the first release, cut up), or if the part was merged from look-alikes that were
  cut in different ways.
- **An earlier one whose hints didn't single out its part,** or a source, doesn't say whether a
  look-alike had been removed. So you're asked while any remains, until an update records that. And
  if an earlier release updated a reference on a lone hole, it has forgotten its look-alikes.
- **Earlier releases can't use one that has sources.** They refuse its bytes, and drop the sources
  from its JSON. They may also refuse the bytes of one whose hints didn't single out its part, but
  can use its JSON. Any other reference is saved as it always was.

## Cost

Selecting or resolving visits only the part's relatives, and a reference grows with the part's
origins and the splits that it came through. Recording ten changes to each of 100,000 parts, and
then saving and resolving a reference to each, takes about a second. Siblings that share a role are
all examined on each call, so doing the same for 1,000 of those takes 0.3 s, and that grows with the
square of their number. A single call can too, in odd cases: when thousands of look-alikes were each
cut by a step of their own and then merged, or when an edit reverses thousands of cuts, or cuts up
thousands of pieces that those cuts miss. So can resolving a merge of look-alikes that's been
deleted, if its hints fit thousands of other merged parts that share thousands of ancestors. A
thousand of each takes under a second.

An update costs about as much as resolving and then selecting. Updating a note on each of 20,000
parts with different roles takes under half a second.

A reference lists each source in its part's ancestry once for each step that used it, however many
paths lead there. Selecting and resolving each of 20,000 parts that share a role and a second source
takes under a second, and so does one part after 20,000 generations. Sources that are look-alikes
share one search. So with a cap that's generated from 1,000 described holes, it takes under three
seconds to select, resolve and update a note on each of 1,000 rims that are generated from the cap.

Otherwise each source costs what selecting it would. So a reference grows with the square where many
sources share many origins or splits: generating a part from a face and merging it back takes 0.2 MB
of JSON after 50 rounds, and 6 MB after 250. Time does too, for each note, in these cases:

- It descends from many look-alikes (0.4 s for 1,000) that can't share a search. That's when they
  were generated from the same sources, one of them is undescribed, their hints don't single them
  out, or an edit has cut them up.
- It was merged from many parts that share a source and are no longer generated.
- Its source has thousands of exact look-alikes that were each merged and share as many ancestors.

## What's proved, and what's tested

These rules are proved for all histories, as far as each one says. "Your part" is the one that you
gave to `refer`.

- **The same steps give the same part.** Make the same calls with other numbers, and each reference
  made there resolves to its own part alone. Any other reference gets the same answer in both.
  Listing events, pieces, sources, merged parts or hints in another order is only tested, as are
  `:renumbered` events that just one regeneration reports.
- **Any part can be selected,** unless another has the same hints and ancestry.
- **Answers are related.** Every part in an answer, even an ambiguous one, shares an ancestor with
  your part. So a note never lands on a part that was generated only from unrelated sources.
- **A note doesn't pass between a source and what's generated from it,** unless a merge joined them.
  Every part in an answer shares an **origin** with yours: a created or generated part that both
  hold some of.
- **The history is what you reported.** After each step, the parts, their ancestors and their
  origins are just what your reports say.
- **A generated part is searched for from just its matches,** if it has any. It's never sure if
  nothing matches, or if a source was found to be in doubt, other than among exact look-alikes. A
  merged part may still be sure by its other origins, if nothing stands in for the missing one.
- **An update keeps its answer, and a second one changes nothing,** in the history that made it. A
  reference whose answer isn't one part comes back as it was. Where an update isn't just a new
  selection, the first two are checked on every call, and it's given up if either fails.
- **An update adds no origin.** After any number of updates, every part in an answer still shares
  an origin with your part.
- **A reference that's written as JSON or bytes reads back the same.**
- **A report is refused exactly when it can't be true,** or repeats a step's name. A refused
  `record` or `describe` changes nothing. Which error you get is only tested.
- **No method of `History` panics,** short of running out of memory, and `refer`, `resolve` and
  `update` always end. That holds for any reference that loads, however damaged. Loading one is only
  tested.

To resolve a reference, the package first finds **candidates** by their ancestry, and then goes by
the hints. These rules are proved of that second half:

- **Candidates that can't be told apart are returned together,** or not at all. They have the same
  hints and ancestry, and if they're pieces, your hints fit their look-alikes equally. The exception
  is a piece that the hints rule out, which an ambiguity may list with the rest of its cut.
- **Hints only drop a candidate that they rule out,** and only if they fit another, or one that was
  removed.
- **Hints only give a sure answer if they fit just one look-alike,** counting removed ones, and rule
  out every other that remains. The answer is then all that remains of that one.
- **Hints keep a cut's pieces together.** If they fit a piece of a cut that didn't make your part,
  even a removed one, the answer has every other candidate that the same split made. For pieces that
  were later changed, merged or cut again, it's only tested.

**Where the proofs stop:**

- **After an edit, it isn't proved that the answer holds your part,** or that a loss is true. It's
  only tested that the right candidates and cuts are found, that each piece is traced to the right
  look-alike, that hints choose when they can, and that each part of a sure answer holds some of
  yours. [REVIEWS.md](REVIEWS.md) has cases where a sure answer or a loss is wrong.
- **Ancestors and origins count as the same if their step and role are.** So the rules about them
  don't keep a note off the next hole in a row, or off that hole's chamfer.
- **Ties.** Where hints didn't single out your part when you selected it, and the answer is one
  part, the three rules for hints don't apply. When such a tie still counts after an edit is only
  tested.
- **Sources.** It's only tested that they get the right answers after an edit, that they're found to
  be in doubt when they should be, and that a match is rightly judged to hold more or less. The same
  goes for the index of hints that finds a described source among its look-alikes. If a source's
  answer has several parts, or it had exact look-alikes when you selected your part, any answer may
  list a part that the hints rule out, and when hints give a sure answer is only tested.
- **Updates.** It's only tested that an update learns the new hints and sources when it should, that
  it remembers look-alikes, and that it never takes a part that holds more or less than yours, or
  one from unrelated sources.
- **Digests.** Ancestry is compared by SHA-256. It's only tested that a digest sums up a part's past
  rightly, and that each part's hints are kept as you gave them. The rules for the same steps and
  for an update's answer suppose that two different parts never get the same digest by chance.

Only tested, on random designs and edits in a toy modeler that knows where each bit of a face went.
One of its steps can create, change, split, merge and remove several faces at once.

- Neither numbering nor the order of events changes an answer, and exact look-alikes can't be
  selected.
- Exact look-alikes are returned together, unless their splits made siblings with different roles,
  or they came of new cuts that have hints on them, and that were described or cut up differently.
- With no hints, or hints that name all of a face, an answer includes every part that holds some of
  the selection, and `:one` and `:pieces` include no others. Roles may be shared, but an edit that
  only has look-alikes trade places can then move a note that has no hints.
- With hints that are true of just a bit of a face, each part of a sure answer holds some of the
  selection. A part that holds some is only left out after a merge, or if it missed one of the
  selected part's splits.
- With hints that may be false, after cuts are added at the end, a sure answer has exactly the parts
  that hold the selection, or none of them. After any steps are added, or replace a last split, a
  sure answer or a loss that goes by a piece of a new cut through the selection has exactly those.
- After any edit, a hint that names one bit of a face never drops, unasked, more of the face that a
  cut has parted from that bit. This is tried where a split's pieces have different roles, and the
  face didn't come of a merge of look-alikes.
- Hints never choose among the pieces of a split that no longer has the selected role. For a face
  that had no look-alike, a hint that every face has changes no answer.
- A loss is `:not_created` exactly when no relative was made, and otherwise names a step that
  removed one. Where siblings have different roles, none of the selection outlasts that step.

Those designs have no generated parts. These are tested on designs that do:

- The same steps find every part, exact look-alikes can't be selected, and neither numbering nor the
  order of events or sources changes an answer.
- A generated part gets the answer of a plain model, which selects and resolves its sources and has
  hints judge only matches with the same sources. Later steps treat a sure match as a created part,
  but may ask if a source was cut or merged differently, or came of a merge among look-alikes.
- After any edit, a sure answer for an extruded face is just the faces that hold some of it. This is
  tried with different roles, and with shared roles and hints that name all of each face. With
  different roles, an ambiguity has all those faces too, and the answer is the one that you'd get if
  the extrude changed each face. The exceptions are that you're also asked if a source is ambiguous,
  is now in one part with another of yours, or has lost a merge and your face was merged too. A
  face may also be in less doubt if it was merged, or if its splits swapped places.
- Hints that name one bit of a source with exact look-alikes never drop, unasked, what was generated
  from the rest of that source.
- Generating all the parts that used to be created changes no answer.

Updates are tested on random designs of both kinds:

- Through several edits and updates, every part in an answer shares an ancestor with the selected
  one.
- With different roles, or hints that name all of each face, an update only takes a face that has
  just the selected bits. Once the edit is undone, the note is back on its own face, though with
  shared roles you may be asked. Merged faces are only tried with different roles.
- With more hints, or once created parts are generated, an update gives what selecting again would.
  It may instead come back as it was, among twin sources or look-alikes that were cut and merged.
  Splits into one piece are only tested by example.
- Through variants in which holes come and go, a note on a hole or on what's generated from it
  follows a lone hole until it has had look-alikes, and from then on just its hints.

Also only tested, on random input:

- In a row of holes, a note on a wall, a piece or a merged part, with hints or without, never moves
  to another hole when holes are drilled, chamfered, slotted, blended or plugged, unless the edit
  looks like a renumbering. Holes that are cut, described and plugged get the answers of a plain
  model.
- A hole that had the hints when it was merged, split or removed, and of which nothing remains,
  never gives its note to another.
- Once a merge of holes is deleted, describing them changes no answer for the merged part. Nor does
  it for a piece of a hole that was merged with the top, another hole, a generated face or itself.
- After a hole is cut, merged again and cut anew, each part of a sure answer holds some of yours.
- While no more holes are removed than at the selection, no note on a hole or its chamfer is lost.
  Once they all are, the loss names the hole's own step if hints singled it out.
- Hints that fit what became of the stand-ins for a missing role leave every candidate.
- The error for a bad report is true of it.
- A damaged reference loads only if its route makes sense, and then gets a well-formed answer. There
  is no checksum, so it may name another part.

The other rules for hints are tested by example, as are references that earlier releases saved.
