# Notes

## Open questions
- **Should a move that leaves its node where it is still affect the order of its batch's other reports?** It doesn't, since such a move "changes nothing": the batch reports just what it would without it. Unless the node was put next to itself, such a move could once put its parent's branch later among unrelated reports. Removed nodes still come first, and each of the rest before its ancestors.

## Rules that must always hold
1. If combining is associative, every summary equals a fresh fold of its branch in sibling order, even when the combining function has no inverse, or tells apart summaries that `==` doesn't.
2. A node is reported only if its summary changed.
3. No change goes unreported. Each is reported once, with the summaries from before and after the batch.
4. A batch that would put a node beneath itself changes nothing, and nor does any other batch that's refused.
5. A branch that opts out adds nothing to the totals above it, and its own summaries stay right.
6. An edit recomputes only along the paths that it affects, and never refolds all the children of a wide node.
7. Every node leads up to the root.
8. A batch is refused only if one of its edits can't be made. Otherwise each edit does what it says, and nothing else.
9. If combining is associative, a stretch's total equals a fresh fold of its counted values in outline order, even when combining has no inverse and its order matters.
10. A search gives what a node-by-node walk would, if combining is associative and the test keeps its promise. Otherwise the search still ends without a panic, and any node that it gives did pass.
11. No read changes the tree, or visits all of a wide node's children unless it returns them. The one exception is a search in which a run passes the test and none of that run's nodes does. It carries on, even if that's slow.
12. After a swap, each of the two nodes is just where the other was, and no other node's parent or position has changed.
13. Making the same swap twice leaves the tree as it was.
14. Memory is in proportion to the most nodes that the tree has held at once, plus the largest batch. It never follows the sum of how wide each node once was.
15. A move that leaves a node where it is changes no summary and adds no report.

## Other rules
- A batch is judged edit by edit. It's refused if any of its moves or swaps would put a node beneath itself, even if a later edit would undo that. To put a parent beneath its child, move the child out first.
- An id that's removed and inserted again in one batch gets at most one report, which compares its summaries at the two ends of the batch. The new node has no children, and hasn't opted out.
- A node that's inserted and removed in one batch isn't reported.
- Moving a node next to itself leaves it where it is.
- Opting a node in or out when it already is, is accepted and changes nothing.
- A branch stays opted out when it moves.
- The root can opt out, which changes no summary. Moving it is always refused.
- `Tree.of` refuses a repeated id with `:id_in_use`. That refusal's `index` counts the inserts and opt-outs that it made up, so go by its `id`.
- A page's position and limit can be as large as any Int.
- A search only tests totals of one or more counted nodes, so where none is left it finds nothing, whatever the test.
