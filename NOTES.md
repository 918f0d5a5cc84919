# Notes

## What must always hold
1. If I regenerate with the same steps, every note is back on its own part, however the parts are
   numbered.
2. My note never lands on a part that has no ancestor in common with the one I selected.
3. If the candidates can't be told apart, I get all of them, and none is chosen for me.
4. If my part is cut up, I get all its pieces. If it's removed, I'm told so, and my note doesn't
   move to its neighbor.
5. A reference that I save means the same when I load it.
6. A step whose report is refused leaves the history as it was.

## Other rules that a user would notice
- A part whose ancestry and hints are exactly another's can't be selected, since no reference could
  bring it back under every numbering.
- A part created under a new step name or a new role is a different part, so its old references are
  lost, whatever its hints.
- If a split no longer has a piece with the selected role, all its pieces are returned as ambiguous.
- Hints never overrule ancestry. They're ignored if any candidate is known to hold some of the
  selection, or if nothing has them all.
- A candidate with no hints is never ruled out by hints.
- A look-alike is reported as lost if the part with its hints was removed, and its hints rule out
  all the others. If it's just no longer made, the others are returned as ambiguous.
- Look-alikes that hints don't settle, but that differ in their hints or in what later steps did to
  them, are told apart only while all of them have the same ancestry and hints as at selection.
- A split may have one piece and a merge one part, but neither may have none.
