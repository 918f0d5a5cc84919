# lineage

This Stet package keeps a note attached to one part of a generated result, such as a face of a
solid, when earlier steps are edited and the result is built again. Each step tells the package what
it did to the parts. The package turns a selection into a reference that you can save, and later
tells you which parts that reference stands for. In CAD this is called topological naming, but the
package knows nothing of geometry: a part is just a number.

## Getting started

Run `stet add DIR you/lineage` in your project, where DIR is this folder. Adding the package takes
minutes, so let it finish. Then put this in your main file, and start it with `stet run`.

```stet
import json
import you/lineage { History, Reference }

// Stands in for your modeler. It drills a hole in each row, and numbers the holes from 1.
fn regenerate(rows: [Text]) -> History {
  var history = History.new()
  history.record("drill", List.filled_by(rows.size, at => :created(1 + at, "wall")))
  for at, row in rows { history.describe(1 + at, [row]) }
  history
}

// Resolves a saved note, and returns the reference to save in its place.
fn reopen(history: History, saved: Str) -> Text {
  note = json.decode<Reference>(saved)
  match history.resolve(note) {
    :one(hole) => Console.print("The note is on hole {hole}.")
    :pieces(parts) => Console.print("The note is on each of {parts}.")
    :ambiguous(parts) => Console.print("Which of {parts} is the note for?")
    :lost(_) => Console.print("The note's hole is gone.")
  }

  json.encode(history.update(note))
}

fn main() {
  // The user selects hole 1, and the document saves a reference to it.
  var saved = json.encode(regenerate(["front"]).refer(1))

  // An edit moves the only hole to the back. The note follows it, and learns its new hint.
  saved = reopen(regenerate(["back"]), saved)

  // Another edit drills a new hole at the front, which takes the number 1.
  saved = reopen(regenerate(["front", "back"]), saved)
}
```

It prints this. Without the first update, the note would have gone to the new hole at the front.

```text
The note is on hole 1.
The note is on hole 2.
```

[demo/main.stet](demo/main.stet) is a longer program that shows each kind of answer, and
`stet run demo/main.stet` runs it. If you're changing the package, start with the map in
[core/README.md](core/README.md).

## Using it

**Record each regeneration** in a new `History`, by calling `record(step, events)` for each step. A
step's name has to be unique and stay the same across edits, so use its id and not its position. A
report that can't be true fails with a `ReportError`. `parts()` lists the parts that exist.

| Event | Meaning |
|-|-|
| `:created(part, role)` | The part has no ancestors. |
| `:generated([source, …], part, role)` | It descends from its sources but holds none of them, as a face that's extruded from a line does. |
| `:changed(before, after)` | It's the same part, altered. |
| `:split(whole, [(piece, role), …])` | One part became several. |
| `:merged([part, …], whole)` | Several parts became one. |
| `:removed(part)` | The part is gone. |
| `:renumbered(before, after)` | Only its number is different, which isn't part of its ancestry. |

**Tell similar parts apart** by roles and hints, which are both compared as exact text. A *role*
says what a part is to the step that made it, such as "top" or "left of the blade". It should mean
the same thing whatever the step is applied to. Give siblings different roles wherever you can,
since a role holds through all later splits and merges.

Parts that ancestry can't tell apart, such as a row of holes, are *look-alikes*. Give them *hints*
with `describe(part, ["row 2"])`. Hints are only used where ancestry leaves doubt, and a candidate
has to have every hint that the selected part had, so choose facts that edits won't change. Describe
a part straight after the step that makes it, and do so at the same points in every regeneration.
The results of a split or a merge start with no hints.

**Select a part** with `refer(part)`, and save the `Reference` as JSON or bytes. It fails with
`:look_alikes(parts)` if the part has an *exact* look-alike, with the same ancestry and hints.

**Resolve a reference** with `resolve(reference)`, after a regeneration or between its steps.

| Answer | Meaning | For example |
|-|-|-|
| `:one(part)` | It's this part, or is inside it. | It was changed or merged, or its split was deleted. |
| `:pieces(parts)` | Each of these holds some of it. | It was split, or its merge was deleted. |
| `:ambiguous(parts)` | Any of these may be wrong, so ask the user, even if there's just one. | It was merged with another, and that was split. |
| `:lost(why)` | It's `:removed_by(step)`, or `:not_created`. | The step that made it was deleted. |

The first two are called *sure* answers.

**Update each reference** with `update(reference)` after each regeneration, once the parts are
described, and save what it returns. A reference only knows what was true when it was made, so the
new one goes by the hints and the sources that its part has now. An update takes any reference that
loads, never fails and doesn't change the history.

## What's proved, and what's only tested

The package is proved to find your part again under the same steps, and never to answer with an
unrelated part. **That it finds the right part after an edit is only tested,** and the
[limits](#limits) include cases where a sure answer or a loss is wrong.

These rules are proved for all histories. "Your part" is the one that you gave to `refer`.

- If you make the same calls with other part numbers, each reference made there resolves to its own
  part alone, and any other reference gets the same answer in both.
- Any part can be selected, unless another has the same hints and ancestry.
- Every part in an answer shares an ancestor with yours. It also shares an *origin*, which is a
  created or generated part that both hold some of. So a note doesn't pass between a source and
  what's generated from it, unless a merge joined them.
- An update keeps its answer in the history that made it, and a second one changes nothing. Where
  an update isn't just a new selection, both are checked on every call, and it's given up if either
  fails.
- A reference only changes in an update if its answer is one part, and its own hints are then just
  those that this part has now. After any number of updates, every part in an answer still shares an
  origin with yours.
- Among the candidates that ancestry finds, those that can't be told apart are returned together or
  not at all. Hints only drop a candidate that they rule out, and only give a sure answer if they
  fit just one look-alike. [The proofs in detail](#the-proofs-in-detail) gives the exceptions.
- A reference that's written as JSON or bytes reads back the same.
- A report is refused exactly when it can't be true, or repeats a step's name, and a refused
  `record` or `describe` changes nothing. Otherwise the parts, their ancestors and their origins are
  just what your reports say.
- No method of `History` panics, short of running out of memory, and `refer`, `resolve` and `update`
  always end. That holds for any reference that loads, however damaged.

Everything else is only tested. Most of those tests run random designs and edits in a toy modeler
that knows where each bit of a face went, or compare the answers with a simple model. They check
these things, outside the limits below:

- After an edit, each part of a sure answer holds some of yours, provided that the hints are true. A
  cut's pieces stay together, and hints choose when they can. A loss is true, and names the right
  step.
- A note in a row of holes doesn't move to the next hole. The proofs don't cover that, since they
  count ancestors and origins as the same if their step and role are.
- A generated part follows its sources, and is rightly judged to hold more or less than yours.
- An update learns new hints and sources when it should, and remembers look-alikes. It never takes a
  part that holds more or less than yours, or one from unrelated sources.
- The order of events, pieces, sources, merged parts and hints changes no answer, and nor does a
  `:renumbered` event that just one regeneration reports.
- An error is true of its report, and a damaged reference only loads if its route makes sense.

References from earlier releases, and the other finer rules, are tested by example. The tests are in
tests/, in a folder for each subject. Run `stet prove` and `stet test --scripts` to check it all.

## The finer rules

You can use the package without these. [NOTES.md](NOTES.md) has the rest of them.

### Reports and cuts

A step's events happen all at once, so it may swap or reuse numbers, and parts that it doesn't
mention stay as they are. If an operation splits parts and then merges the pieces, record it as two
steps. Sources have their numbers from before the step, in any order, and aren't used up: many parts
may share one, and another event may alter or remove it.

If a look-alike is cut up by a step that didn't cut your part, its pieces stand or fall together.
They fit the hints if the uncut part did, or if any of them does. Otherwise a piece with no hints
goes by those of the uncut part.

Hints never choose among the pieces of a cut that didn't make your part, or of a split that no
longer has its role. If some of those may hold none of your part, you're asked about them all.
That's so when an edit replaces its split with another, or merges it with anything else, even more
of its own hole, and cuts the result. Hints still rule out other look-alikes.

If your part is a piece of a merged one, and an edit deletes that merge, you get what ancestry alone
gives. That's also so if the merge only takes fewer parts, which looks like deleting one of two
merges. But if it just rejoined pieces of one part, and another merge remains, deleting it looks
like adding a cut.

### Generated parts

Report a face that's extruded from a line, a fillet on an edge or a copy of a face as generated. If
an edit cuts the line, a note on its face goes to the faces of both pieces. If the fillet moves to
an edge between other faces, its note is lost. A part's ancestry includes the hints that its sources
had just before its step, so chamfers on described holes needn't be described themselves.

Each source is resolved as if it had been selected, as of just before the generating step. A part
that the step now generates in your role *matches* if each of its sources is in one of those
answers, and each answer has one of its sources. The matches are sure if all those answers are, and
otherwise ambiguous. Later steps then treat them as they do created parts. If nothing matches, the
parts that have any source in the answers are ambiguous, whatever their hints. If there are none,
your part is `:not_created`, even if its source was removed.

A match *holds more* than your part if one of your sources was merged with something else, or a
split that made that source no longer cuts it. It's still sure, but is treated as a part that yours
was merged into. So a split that didn't make your part gives an ambiguity, even if only one piece
remains, and hints don't choose among its pieces.

A match *holds less* if it came from only some of a source, after a new cut or a deleted merge. It's
treated as a piece of your part. So a note on the whole part goes to it, but a note on a piece of a
later split is ambiguous if that split no longer cuts it. If a match holds both more and less, that
note is ambiguous even with the split. What's generated from a match holds more or less if it does.

Matches with the same sources are look-alikes, and so are those for a source that had exact
look-alikes. Your part's own hints tell those apart. They settle no other doubt about sources, and
never choose between what was generated from different new pieces of one.

If a step no longer creates anything in a role, but generates parts in it, a reference to a created
part takes those for created ones. It goes by their hints and not their sources, until you update
it. A reference to a generated part never takes a created one.

### Updates

An update usually gives just what selecting the part again would, so a reference doesn't grow. It
forgets the old hints, even if your part isn't described now. But it remembers that your part or its
sources had look-alikes, whether at the selection or at an update, so you're asked about a lone hole
that doesn't fit the hints. A hole that never had any is followed whatever its hints.

A reference comes back as it was in these cases, and a later regeneration may still update it:

- Its answer is pieces, a loss or an ambiguity, even with one candidate.
- Its answer holds more or less than your part. Yours was merged into it, your split was deleted,
  it's the last piece or merged part that's left, or a source was edited in such a way. To move the
  note there for good, select that part.
- The reports leave doubt about what it holds. That can happen if it came of a merge of look-alikes,
  or if a source had exact look-alikes.
- The part now has an exact look-alike, so it can't be selected.
- Its look-alikes are gone, and it has no hints to rule them out with.
- The part has no hints because a split into one piece dropped them, and still goes by the old ones.

Only its own hints are replaced if it's just your part, but was made in another way. That's when one
of its splits now has a single piece, when it's generated from all the pieces of a source, or when a
split into one piece dropped a source's hints. The reference then keeps the sources that it had, and
learns no new ones, but does learn of new look-alikes.

## Limits

### When an answer can be wrong

Where a sure answer is wrong for one of these reasons, an update can make that part yours.

- **Hints can change hands.** If an edit gives your hole's hints to another, and yours is no longer
  made or no longer has them, the note follows the hints. Yours no longer has them if `describe`
  replaced them, or if it remains in a merged part that's described otherwise. If the other is
  removed, even by a step that ran before you selected yours, you're told of a loss. An edit that
  only swaps what happens to two holes with the same hints moves a note too.
- **A hole that's removed before it's described gives its note away,** if it had look-alikes and
  another now has its hints.
- **A weld of all the holes can take the note of one that's gone,** and a note on such a weld can
  settle on a lone hole, whatever the hints.
- **A reference doesn't say which look-alikes its part was merged from.** If two or more are still
  merged and the result has your hints, it's taken for your part, even if the merge now takes fewer
  look-alikes, other ones or other pieces of them.
- **A sure answer can leave out some of your part,** if its own split now makes more pieces with its
  role. Those are look-alikes, so hints may choose one of them.
- **An ambiguity may list only the wrong hole,** if yours was merged and described otherwise.
- **A note follows a step that's moved to a look-alike of its source,** if that's an exact one or
  the new part has your hints. Describe the sources to prevent that. If holes are cut before they're
  chamfered, it's the pieces that have to be described.
- **An updated note on a generated face is lost if that face is created again.**

### When you're asked more than you might expect

- **Your hints don't single out your part.** "M6" doesn't single out a hole beside one that's "M6"
  and "threaded", or beside one with no hints. That's a *tie*. Its reference comes back under the
  same steps, but is ambiguous after an edit to those look-alikes, even if only one of them is left.
  So it is once their sources have another ancestry or other hints, as when a created source is now
  generated.
- **A look-alike that fits was removed,** so it may have been yours. It's enough that it fitted
  before it was merged or split. If it was removed before you selected your part, then after an edit
  you're asked while any look-alike remains, even if yours is gone.
- **A source had exact look-alikes.** Only your part's own hints can say which one it came from,
  even if it's the only match, and without them it's a tie. If those look-alikes came of a cut whose
  pieces were then merged, or split by the source's own split, you may be asked about all that was
  generated from that cut.
- **A source was merged from only some look-alikes,** or from ones that were cut in different ways.
  That includes a wall merged with its floor, in a row of holes. Its match is sure, but you're asked
  after a new split of it, even if the source wasn't edited. A note on a piece of it is ambiguous if
  that split is deleted, or if something else is merged in. Otherwise the note stays on the piece
  with its role, even if the merge now takes other look-alikes. Different roles avoid this.
- **Your part was merged from different kinds of part, and a source is now in pieces.** If hints are
  needed, they only give a sure answer if it has a match from every piece.

### Saved references

- **Two references to one part may be unequal,** if their steps listed events in other orders. So an
  update with nothing to change may give an unequal reference too.
- **They have no checksum.** One with a changed letter may name another part, so your storage has to
  catch damage.
- **Those from earlier releases still load, but record less.** Where one can't tell the same steps
  from an edit that removed or cut its part, it gives an ambiguity that includes the part, until
  that's selected again. This can happen if a look-alike that had fitted its hints was already
  removed (or, for the first release, cut up), or if the part was merged from look-alikes that were
  cut in different ways. [core/old_ties.stet](core/old_ties.stet) says which release is which.
- **One from the first three releases can be sure of the wrong part,** since it may miss an edit to
  its look-alikes. Select its part again to mend that.
- **An earlier one whose hints didn't single out its part,** or a source, doesn't say whether a
  look-alike had been removed. So you're asked while any remains, until an update records that. And
  if an earlier release updated a reference on a lone hole, it has forgotten its look-alikes.
- **One that has lost its sources can be sure of the wrong part.** Releases that had no generated
  parts drop the sources from a reference's JSON, and refuse its bytes. Earlier releases may also
  refuse the bytes of one whose hints didn't single out its part, but can use its JSON.

### Time and memory

Selecting or resolving visits only the part's relatives, and an update costs about as much as doing
both. Recording ten changes to each of 100,000 parts, and then saving and resolving a reference to
each, takes about a second. Updating a note on each of 20,000 parts with different roles takes under
half a second. Selecting and resolving each of 20,000 generated parts that share a role and a second
source takes under a second, and so does one part after 20,000 generations. Described sources that
are look-alikes share one search, so it takes a few seconds to select, resolve and update a
note on each of 1,000 rims that come from a cap over 1,000 holes.

These cases cost more:

- Each call examines all of a part's look-alikes, so a note on each of 1,000 takes 0.3 s in all, and
  that grows with the square.
- Updating notes on 20,000 parts that are merged into one takes about ten seconds.
- One note on a face that look-alikes are blended into between its cuts takes time that grows with
  the cube, or worse. It takes 2 s for 500.
- One call can grow with the square when thousands of look-alikes were each cut by a step of their
  own and then merged, when an edit reverses thousands of cuts or cuts up thousands of pieces that
  those cuts miss, or when the hints of a deleted merge fit thousands of other merged parts that
  share thousands of ancestors. A thousand of each of these takes under a second.
- One note's time grows with the square if it descends from many look-alikes that can't share a
  search (0.4 s for 1,000). That's when they were generated from the same sources, one is
  undescribed, their hints don't single them out, or an edit has cut them up. So it does if it was
  merged from many parts that share a source and are no longer generated, or if its source has
  thousands of exact look-alikes that were each merged and share as many ancestors.
- Memory grows with the square for a part that's generated from many exact look-alikes. It takes
  1.3 GB for 4,000.
- A reference grows with its part's origins and splits, and lists each source once for each step
  that used it. So it grows with the square where many sources share many of those. Generating a
  part from a face and merging it back takes 0.2 MB of JSON after 50 rounds, and 6 MB after 250.

### The proofs in detail

The package first finds *candidates* by their ancestry, and then goes by the hints. It's only tested
that the right candidates and cuts are found, and that each piece is traced to the right look-alike.
These rules are proved of what happens next:

- Candidates are returned together if they have the same hints and ancestry, and if they're pieces,
  your hints fit their look-alikes equally. The exception is a piece that the hints rule out, which
  an ambiguity may list with the rest of its cut.
- Hints only drop a candidate that they rule out, and only if they fit another, or one that was
  removed.
- Hints only give a sure answer if they fit just one look-alike, counting removed ones, and rule out
  every other that remains. The answer is then all that remains of that one.
- If hints fit a piece of a cut that didn't make your part, even a removed one, the answer has every
  other candidate that the same split made. For pieces that were later changed, merged or cut again,
  that's only tested.

The last three don't apply to a tie whose answer is one part, and when a tie still counts after an
edit is only tested. If a source's answer has several parts, or it had exact look-alikes, any answer
may list a part that the hints rule out, and when hints give a sure answer is only tested.

It's proved that a generated part is searched for from just its matches, if it has any. It's never
sure if nothing matches, or if a source was found to be in doubt, other than among exact
look-alikes. A merged part may still be sure by its other origins, if nothing stands in for the
missing one. It's only tested that sources are found to be in doubt when they should be, and that
the index of hints finds a described source among its look-alikes.

Ancestry is compared by SHA-256. It's only tested that a digest sums up a part's past rightly, and
that each part's hints are kept as you gave them. The rules for the same steps and for an update's
answer suppose that two different parts never get the same digest by chance.
