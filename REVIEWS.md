# Reviews

## 2027-01-06, at 2b80dc4 (after swaps were added)
**No bug found.**

### What was tried
All of it ran from a separate program that added the package with `stet add`.
- README.md's examples give what it says. The program releases, with and without a claim of its own about `apply`, and `stet prove deps` passes there.
- Random batches with over 700,000 swaps agreed with a new model, a flat list of rows and depths. That compared refusals, reports and their order, summaries, positions, pages, totals and searches, and each batch again with its swaps named the other way round. The summaries were Texts, Bools, Lists, Decimals, `Int?`, `Bool?` and a capped sum, mostly with many ties.
- Trees of a million nodes: reversing a row by swaps, swapping two huge branches, zigzag moves, refused swaps, removing all and starting over, reinserting one id a million times in a batch, ids that share their low bits, long Text ids, a copied tree, and a chain. None was slower than README.md suggests.
- An empty batch, the root swapped with itself and with its child, and pages at the largest Int. A negative page position or limit panics, as README.md says.

### For the owner to decide
These come from gaps that README.md names, so they aren't counted as bugs. Each could still hurt a user.

1. **With floats, a search can miss a total that the branch does reach.** A root worth 0.5 has children worth 0.2, 0.1, 0.6, 0.1 and 0.7, inserted last in that order, and combining adds. `summary`, `total` and a node-by-node walk all come to 2.2. But a forward search from before the root for `total >= 2.2` finds nothing, where the walk finds the last child. With 20 children in tenths, a search for the branch's own summary found nothing in 30 to 40% of trees. Adding floats isn't associative, and README.md advises against it, but row heights are often floats, and rule 10 in NOTES.md makes no exception. Is that acceptable? If so, the rule should say so.
2. **With floats, moving a node to where it already is can be reported as a change.** A root worth 0 has the children 1 to 4, worth 0.3, 0.1, 0.1 and 0.1. `:move(2, :after(1))` reports the root, from 0.6000000000000001 to 0.6, though no value or position changed. Swapping twice never did that.
3. **Under `stet run`, building a tree takes quadratic time.** With ten children under each node, 80,000 nodes took 4.8 s, 160,000 took 20 s and 320,000 took 99 s. With `stet build`, a million take under a second. README.md puts that down to std's IdMap, but `stet run` is what a new user tries first.

Two gaps that the owner has already settled are as they were. A node worth -10, with children worth the largest Int and 5, panics. A batch that chains nodes by moves is quadratic, at 4 s for 20,000 and 19 s for 40,000.

Still open in NOTES.md: swapping a node with its ancestor is refused. That looks right, since SPEC.md says that a batch which would put a node beneath itself changes nothing.
