# Notes

## Open questions
- **Is a batch judged edit by edit, or only by where it ends?** Edit by edit, for now. A batch is refused if any of its moves would put a node beneath itself, even if a later edit would undo that. To swap a parent and its child, move the child out first.
- **Has an inserted or a removed node "changed"?** Yes, for now. It's reported with no old summary, or with no new one, so that a caller can keep a display right from the reports alone.
- **Is a Set or a Map that only changes its order a change?** No, for now, since `==` says that it isn't. So a display that lists one in order, and is kept from the reports alone, can show the old order. Reporting it would take a comparison that the caller supplies, and so would not reporting a NaN that's still a NaN.
- **May an edit recompute its ancestors when its own summary stays the same?** Yes, for now, since rule 1 needs it when `==` ignores something that `combine` looks at. With a caller's exact comparison it could stop early, which would make such edits much cheaper for large summaries.
- **Must a sum that fits from first to last never overflow?** No, for now. A node worth -10, whose children are worth the largest Int and 5, panics, because the children are added first. Ruling that out means refolding a wide node's children, or having callers add in a wider type.
- **Do chains that are tens of thousands deep matter?** Not much, for now. Each move to a new parent walks up to the root, so one batch that chains 20,000 nodes by moves takes 4 s, and twice as many would take four times as long. Avoiding that needs a second index of the tree.

## Rules that must always hold
1. Every summary equals a fresh fold of its branch in sibling order, even when the combining function has no inverse, or tells apart summaries that `==` doesn't.
2. A node is reported only if its summary changed.
3. No change goes unreported. Each is reported once, with the summaries from before and after the batch.
4. A batch that would put a node beneath itself changes nothing, and nor does any other batch that's refused.
5. A branch that opts out adds nothing to the totals above it, and its own summaries stay right.
6. An edit recomputes only along the paths that it affects, and never refolds all the children of a wide node.
7. Every node leads up to the root.
8. A batch is refused only if one of its edits can't be made. Otherwise each edit does what it says, and nothing else.

## Other rules
- An id that's removed and inserted again in one batch gets at most one report, which compares its summaries at the two ends of the batch. The new node has no children, and hasn't opted out.
- A node that's inserted and removed in one batch isn't reported.
- Moving a node next to itself, or opting it in or out when it already is, is accepted and changes nothing.
- A branch stays opted out when it moves.
- The root can opt out, which changes no summary. Moving it is always refused.
- `Tree.of` refuses a repeated id with `:id_in_use`. That refusal's `index` counts the inserts and opt-outs that it made up, so go by its `id`.
