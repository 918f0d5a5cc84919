# Notes

## Open questions
- Should look-alikes still count for rule 16 once an update finds that their sources tell them all
  apart? They don't, since a face that learns its source is meant to be found without its hints.
- Should rule 17 cover a removed look-alike that only gets my hints in a later edit, while my hole
  loses them? It doesn't. That looks just like moving the plug to my hole, which has to be a loss.
- Is a healed cut a merge, whose deletion makes a piece's hints be ignored? It's taken as one, since
  a saved route doesn't say what was merged, and the worst that follows is a question.

## What must always hold
1. If I regenerate with the same steps, every newly saved reference is back on its own part, however
   the parts are numbered. An older one may give an ambiguity that includes its part.
2. My note never lands on a part that has no ancestor in common with the one I selected. If a step
   created an ancestor, and now only generates parts in that role, those stand for it.
3. If the candidates can't be told apart, I get all of them, and none is chosen for me.
4. If my part is cut up, I get all its pieces. If it's removed, I'm told so, and my note doesn't
   move to its neighbor.
5. A reference that I save means the same when I load it.
6. A step whose report is refused leaves the history as it was.
7. If a described hole is removed, its note never settles on another hole that fitted the same
   hints, even where a merge or a split came in between. README.md has the limits for holes that are
   undescribed or described anew.
8. Hints never give me only some pieces of a cut through my part as a sure answer, or a loss while
   one of them remains. Pieces that my part's own split gives the same role are look-alikes, and
   README.md says what can't be known of those.
9. A note never moves from a source to a part generated from it, or back, unless a merge joined
   them.
10. A note on a generated part never lands on one generated only from unrelated sources, unless a
    merge joined them.
11. With the same steps, a note on a generated part is back on it, however parts are numbered or
    sources are listed. Rules 2 to 8 cover generated parts too.
12. If the reports can't say which piece of a generated part holds my selection, I'm asked, as I am
    for a created part.
13. In the regeneration that updated it, a reference has the same answer as it had before.
14. Updating it a second time there changes nothing.
15. An update never fails, and leaves the history as it was. These rules hold after it too, and are
    still about the part that I selected.
16. However often it's updated, a note on a hole that had look-alikes never settles on a lone hole
    that doesn't fit its hints. The same goes for its sources.
17. While my hole remains, a look-alike that was removed before I selected it never makes it lost.
    README.md has the limit for hints that change hands.

## Other rules that a user would notice
- A part created under a new step name or a new role is a different part, so its old references are
  lost, whatever its hints.
- If a split no longer has a piece with the selected role, all its pieces are returned as ambiguous.
  Hints can rule them all out in favor of another look-alike, but are ignored if they fit one.
- Hints never overrule ancestry. They're ignored if any candidate is known to hold some of the
  selection, or if no survivor has them all and there's no loss to report.
- A candidate with no hints is never ruled out by hints, unless it's a piece that goes by those of
  the uncut part. After several cuts, that's the last uncut part that had any. The pieces of a
  look-alike that was merged with something else don't go by the merged part's hints.
- A cut look-alike fits the hints even if only a piece that has since been cut or removed did. A
  removed piece with no hints doesn't keep the rest from being ruled out.
- If the selected part was a piece, and its own split no longer cuts the look-alike that the hints
  leave, then that look-alike's new pieces are ambiguous, since some may hold none of it.
- Hints that would keep only some pieces of a cut give an ambiguity with the rest. If a piece was
  split into new look-alikes, they only narrow those down if one of them fits. The same goes for
  pieces with different roles that the selected part was merged from, and no longer is.
- If the selected part is merged with anything else, even more of its own hole, the pieces of a cut
  that didn't make it are ambiguous. A new piece with its role, from its own split, counts as such.
- A piece that may hold none of the selection is still ambiguous once the others of its cut are
  removed. If they all are, the loss names the step that removed the last.
- A part came of a merge of look-alikes if it descends from two that look like each other, or from
  two that each have others, such as a wall and a floor in a row of holes. Its hints are ignored
  unless they fit something that's still merged from each of those kinds, and from two of a kind
  where it was. A look-alike that was healed from its own pieces can only narrow an ambiguity.
- A piece of a merged part has its hints ignored, unless they fit something that came of a merge,
  and of every created or generated part that went into its own. A healed cut counts as a merge.
- When no look-alike remains, the loss names the step that removed the last of those that fit the
  hints, or of them all if none does. If the hints didn't single the part out, it's the last of them
  all too, unless one has been cut up. So it is if something other than a look-alike was removed.
- A look-alike is reported as lost if the part with its hints was removed, and its hints rule out
  all the others. If it's just no longer made, the others are returned as ambiguous.
- But if any of a look-alike that fits was removed before the selection, the hints never give a
  loss. All that remain are ambiguous, and if none does, the loss names the last of them all.
- A look-alike that fitted, and lost its hints in a merge or its own split, stands in the way of a
  sure answer once any of it is removed. If that was a piece, the rest of its cut is listed too.
  It's never enough for a loss, so the others are ambiguous if none of them fits. And there's no
  loss while a piece of a new cut through it remains.
- A look-alike that was removed without ever being described doesn't keep hints from choosing a
  survivor, provided that the selected part had look-alikes too. If it had none, its hints have
  never been put to the test. They then give no sure answer beside such a removal, or when something
  that the part came from is no longer made.
- Look-alikes that hints didn't settle at selection are told apart only while all of them have the
  same ancestry and hints as then, each had the same hints when it was cut or merged, and the same
  steps removed those that the hints don't rule out. After that the answer is ambiguous, even if the
  hints fit just one. A reference from the first three releases records less of this, so it may miss
  an edit until its part is selected again.
- Two references to the same part need not be equal, if their steps listed events in other orders.
- A split may have one piece and a merge one part, but neither may have none. A split into one piece
  doesn't count as having cut the selected part, and a merge of one is a change that drops hints.
- A generated part is found by its sources, each resolved as of just before the generating step. A
  match has its role, only sources that are in those answers, and one from each. Matches are as sure
  as the answers. With no match, those that have any such source are ambiguous, or else it's lost.
- A generated part's own hints only choose among matches that have the same sources, or whose
  sources were exact look-alikes. They never choose between new pieces of one source.
- A reference to a created part takes generated parts for created ones, if their step no longer
  creates any in that role. A reference to a generated part never takes a created one.
- If all the ambiguous matches, or all the parts that stand in for a match, are later removed, the
  loss names the step that removed the last. Hints only leave out a match's look-alikes.
- Where a source is in pieces, hints judge each piece's matches separately. The answer is sure only
  if each of those is sure or removed.
- A source that had hints and exact look-alikes is in doubt if just one is left, and doesn't fit.
- If a source's exact look-alikes are all merged into one, its answer is sure, and holds more.
- Each match holds more or less by what it was generated from. So if just one piece of a source was
  merged, only that piece's match holds more. One from all the pieces of a source holds no less.
- Each source is judged by itself, so a match holds more even if two of my sources were only merged
  with each other, or are just no longer cut apart.
- A source holds no more if the splits that made it only run in another order.
- As for a created part, a split that leaves one piece with my role, or my source's, still makes
  that piece. And a new cut that's healed leaves no doubt about a match that holds more.
- No sources is the error `:generated_from_nothing`, and a repeated one is `:used_twice`.
- An update has a reference go by its part's hints and sources as they are now, even if that's none.
  It counts the look-alikes that there are now, or if there are none, those that it last counted.
- A reference whose answer isn't one part comes back from an update as it was.
- So does one whose answer holds more or less than the selected part, since rules 2, 4 and 9 would
  break once the edit is undone. README.md lists the other cases.
- If a part was merged from as many look-alikes of each kind as before, and hints find it, an update
  takes it for the selected one, even if those are other look-alikes.
- An update may miss that a part holds more or less if two 61-bit sums are equal by chance.
