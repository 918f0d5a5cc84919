# Notes

## What must always hold
These rules cover created and generated parts alike. They still hold after an update, and are still
about the part that I selected. README.md gives the limits of rules 4, 6, 7 and 8.

1. If I regenerate with the same steps, every newly saved reference is back on its own part, however
   the parts are numbered or sources are listed. An older one may give an ambiguity that includes
   its part.
2. My note never lands on a part that has no ancestor in common with mine. Unless a merge joined
   them, it never lands on one that's generated only from unrelated sources, and never moves from a
   source to what's generated from it, or back. If a step created an ancestor, and now only
   generates parts in that role, those stand for it.
3. If the reports can't say which candidate or piece holds my selection, I get all of them, and none
   is chosen for me.
4. If my part is cut up, I get all its pieces. Hints never give me only some of them as a sure
   answer, or a loss while one of them remains. Pieces that my part's own split gives the same role
   are look-alikes.
5. A reference that I save means the same when I load it.
6. If my part is removed, I'm told so, and my note doesn't move to its neighbor. A described hole's
   note never settles on another hole that fitted the same hints, even where a merge or a split came
   in between.
7. However often it's updated, a note on a hole that had look-alikes never settles on a lone hole
   that doesn't fit its hints. The same goes for its sources. Look-alikes stop counting once an
   update finds that their sources tell them all apart.
8. While my hole remains, a look-alike that was removed before I selected it never makes it lost.
   The exception is an edit that gives that look-alike my hints while my hole loses them. That looks
   just like moving the plug to my hole, so it's a loss.
9. An update never fails. In the regeneration that updated it, a reference has the same answer as
   before, and a second update changes nothing.
10. A refused report leaves the history as it was, and so does an update.

## Other rules that a user would notice

### Reports
- A part created under a new step name or a new role is a different part, so its old references are
  lost, whatever its hints.
- A split may have one piece and a merge one part, but neither may have none. A merge of one is a
  change that drops hints. A split into one piece doesn't count as having cut the selected part, but
  still makes the piece that has its role, or its source's.
- No sources is the error `:generated_from_nothing`, and a repeated one is `:used_twice`.

### Hints
- Hints never overrule ancestry. They're ignored if any candidate is known to hold some of the
  selection, or if no survivor has them all and there's no loss to report.
- A candidate with no hints is never ruled out, unless it's a piece that goes by those of the last
  uncut part that had any. The pieces of a look-alike that was merged with something else don't go
  by the merged part's hints.
- A cut look-alike fits the hints even if only a piece that has since been cut or removed did. A
  removed piece with no hints doesn't keep the rest from being ruled out.
- If the selected part had no look-alikes, its hints have never been put to the test. They then give
  no sure answer beside a look-alike that was removed undescribed, or when something that the part
  came from is no longer made. If it had any, such a removal doesn't stand in their way.
- Look-alikes that hints didn't settle at selection are told apart only while all of them have the
  same ancestry and hints as then, each had the same hints when it was cut or merged, and the same
  steps removed those that the hints don't rule out. After that the answer is ambiguous, even if the
  hints fit just one.

### Cuts
- If a split no longer has a piece with the selected role, hints can rule out all its pieces in
  favor of another look-alike, but are ignored if they fit one.
- A look-alike's new pieces are ambiguous if the selected part was a piece, and its own split no
  longer cuts that look-alike. So they are if the part was merged with a new piece that has its
  role, from its own split.
- Hints that would keep only some pieces of a cut give an ambiguity with the rest. If a piece was
  split into new look-alikes, they only narrow those down if one of them fits. The same goes for
  pieces with different roles that the selected part was merged from, and no longer is.
- A piece that may hold none of the selection is still ambiguous once the others of its cut are
  removed.

### Merges
- A part came of a merge of look-alikes if it descends from two that look like each other, or from
  two that each have others, such as a wall and a floor in a row of holes. Its hints are ignored
  unless they fit something that's still merged from each of those kinds, and from two of a kind
  where it was. A look-alike that was healed from its own pieces can only narrow an ambiguity.
- A piece of a merged part has its hints ignored, unless they fit something that came of a merge,
  and of every created or generated part that went into its own. A healed cut counts as a merge,
  since a reference doesn't say what was merged.

### Losses
- A look-alike is lost if the part with its hints was removed, and its hints rule out all the
  others. If it's just no longer made, the others are ambiguous.
- A look-alike that fitted, and lost its hints in a merge or its own split, stands in the way of a
  sure answer once any of it is removed. If that was a piece, the rest of its cut is listed too.
  It's never enough for a loss, so the others are ambiguous if none of them fits. And there's no
  loss while a piece of a new cut through it remains.
- When no look-alike remains, the loss names the step that removed the last of those that fit the
  hints. It names the last of them all if none fits, or if one that fits was removed before the
  selection. Unless one has been cut up, it also does if the hints didn't single the part out, or if
  something other than a look-alike was removed.
- Once all the ambiguous pieces of a cut are removed, the loss names the step that removed the last.
  The same goes for ambiguous matches, and for the parts that stand in for a match.

### Generated parts
- Where a source is in pieces, hints judge each piece's matches separately. The answer is sure only
  if each of those is sure or removed.
- A source that had hints and exact look-alikes is in doubt if just one is left, and doesn't fit. If
  its exact look-alikes are all merged into one, its answer is sure, and holds more.
- Each match holds more or less by its own sources, and each source is judged by itself. So if just
  one piece of a source was merged, only that piece's match holds more. A match also holds more if
  two of my sources were only merged with each other, or are just no longer cut apart.
- A match from all the pieces of a source holds no less, and a source holds no more if the splits
  that made it only run in another order. A new cut that's healed leaves no doubt about a match that
  holds more.

### Updates
- An update counts the look-alikes that there are now, or if there are none, those that it last
  counted.
- If a part was merged from as many look-alikes of each kind as before, and hints find it, an update
  takes it for the selected one, even if those are other look-alikes.
- An update may miss that a part holds more or less if two 61-bit sums are equal by chance.
