# Notes

## Rules that must always hold
1. If combining is associative, every summary equals a fresh fold of its branch in sibling order, and every stretch's total equals a fresh fold of its counted values in outline order. That holds even when combining has no inverse, depends on order, or tells apart summaries that `==` doesn't.
2. A batch reports exactly the nodes whose summaries changed. Each is reported once, with its summaries from before and after the batch.
3. A batch is refused just when one of its edits can't be made, as when it would put a node beneath itself, and then it changes nothing. Otherwise each edit does what it says, and nothing else.
4. Every node leads up to the root.
5. A branch that opts out adds nothing to the totals above it, and its own summaries stay right.
6. A move that leaves a node where it is, such as one next to itself, changes no summary. A batch reports just what it would without such moves, in the same order.
7. After a swap, each of the two nodes is just where the other was, and no other node's parent or position has changed. Making the same swap again leaves the tree as it first was.
8. A search gives what a node-by-node walk would, if combining is associative and the test keeps its promise. Otherwise the search still ends without a panic, and any node that it gives did pass.
9. An edit recomputes only along the paths that it affects, and never refolds all the children of a wide node.
10. No read changes the tree, or visits all of a wide node's children unless it returns them. The one exception is a search in which a run passes the test and none of that run's nodes does. It carries on, even if that's slow.
11. Memory is in proportion to the most nodes that the tree has held at once, plus the largest batch. It never follows the sum of how wide each node once was.

## Other rules
- A batch is judged edit by edit. It's refused if any of its moves or swaps would put a node beneath itself, even if a later edit would undo that. To put a parent beneath its child, move the child out first.
- An id that's removed and inserted again in one batch gets at most one report, which compares its summaries at the two ends of the batch. The new node has no children, and hasn't opted out.
- Any node can opt in or out, even the root or one that already has.
- Moving the root is always refused.
- `Tree.of` refuses a repeated id with `:id_in_use`. That refusal's `index` counts the inserts and opt-outs that it made up, so go by its `id`.
- A page's position and limit can be as large as any Int.
- A search only tests totals of one or more counted nodes, so where none is left it finds nothing, whatever the test.
