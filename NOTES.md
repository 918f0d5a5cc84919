# Notes

## Open question
- A reference that the first release saved doesn't say which removed look-alikes fitted its hints
  at selection. If one did, and its hints singled the part out among the rest, then the same steps
  look just like an edit that removed the selected part. Rules 1 and 7 can't both hold there, so
  the answer is an ambiguity that includes the part, and selecting it again mends that. Would the
  owner rather trust such references, and risk moving a note?

## What must always hold
1. If I regenerate with the same steps, every note is back on its own part, however the parts are
   numbered.
2. My note never lands on a part that has no ancestor in common with the one I selected.
3. If the candidates can't be told apart, I get all of them, and none is chosen for me.
4. If my part is cut up, I get all its pieces. If it's removed, I'm told so, and my note doesn't
   move to its neighbor.
5. A reference that I save means the same when I load it.
6. A step whose report is refused leaves the history as it was.
7. If a hole is removed, its note never settles on another hole that fitted the same hints.
8. Hints never give me only some of the pieces of my cut hole as a sure answer.

## Other rules that a user would notice
- A part whose ancestry and hints are exactly another's can't be selected, since no reference could
  bring it back under every numbering.
- A part created under a new step name or a new role is a different part, so its old references are
  lost, whatever its hints.
- If a split no longer has a piece with the selected role, all its pieces are returned as ambiguous.
- Hints never overrule ancestry. They're ignored if any candidate is known to hold some of the
  selection, or if nothing has them all.
- A candidate with no hints is never ruled out by hints, unless it's a piece that goes by those of
  the uncut part. After several cuts, that's the last uncut part that had any.
- A cut look-alike fits the hints even if only a piece that has since been cut or removed did. A
  removed piece with no hints doesn't keep the rest from being ruled out.
- If the selected part was a piece, and its own split no longer cuts the look-alike that the hints
  leave, then that look-alike's new pieces are ambiguous, since some may hold none of it.
- Hints that would keep only some pieces of a cut give an ambiguity with the rest, where a piece was
  merged or split into new look-alikes, or the selected part was merged from look-alikes.
- If an edit merges the selected part with another and then cuts that, or replaces the split of a
  part that has no look-alike, each piece goes by its own hints, and one may be chosen.
- When no look-alike remains, the loss names the step that removed the last of them all. But if one
  of them was cut up, only those that fit the hints count, if any do.
- A look-alike is reported as lost if the part with its hints was removed, and its hints rule out
  all the others. If it's just no longer made, the others are returned as ambiguous.
- A survivor isn't chosen by hints that a removed look-alike fits too. One that was removed without
  ever being described doesn't count.
- Look-alikes that hints didn't settle at selection are told apart only while all of them have the
  same ancestry and hints as then, and those that fit the hints were removed by the same steps.
  After that the answer is ambiguous, even if the hints fit just one.
- A split may have one piece and a merge one part, but neither may have none.
