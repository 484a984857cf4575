# Notes

## Rules that must always hold
**The graph**

1. No item is lost. Each is in at least one node or is listed as noise, and never both.
2. Two nodes are linked exactly when they share an item.
3. A view's nodes are the clusters of its bands, by the caller's distance, radius and `min_neighbors`.
4. An item is in every band that covers its score, ends included, and in no other, though clustering may then leave it out of that band's nodes. A score within a billionth of a band's width of an end counts as on it, and that goes for a range's ends too. If a score has a range, every slicing lays its bands from the low end to the high end, and numbers them from the low end, empty or not. Where they begin and end then depends only on the range and the slicing, and an item with a score outside the range is in no node, and is noise.

**Branches and loops**

5. A loop is a closed ring of links, with no node twice, that goes around a real gap in the graph. Bands that only overlap each other don't make one, and no gap is reported twice.
6. A branch is a stretch with no fork in it, which leaves a fork or a stable loop, so a plain line has none. From any of its nodes, links within the branch lead to every other, whichever loops are stable. No node is in two branches, or in a branch and a stable loop.
7. A branch's nodes run from its fork or loop out to its tip, which is the last of them. On an arm that's a plain line, the tip holds the arm's last item.
8. A branch's or a loop's members are exactly the items of its nodes.
9. A branch or a loop is called stable only if the required number of other slicings each have one that's alike enough. Its own slicing doesn't count toward that number. By default, two features are alike enough if at least half of the items in either are in both. No match is overlooked, so two such features of different slicings are partners, unless one of them has a partner there that's at least as alike.
10. The same clusters give the same branches and loops, with the same members, tips and stability, whatever a score's sign and whichever score comes first.
11. In noisy readings, a stretch between two forks, or between a loop and a fork, is a stable branch in at least three draws of four, unless it's short for its thickness, as README.md says.

**Thinning**

12. No representative is nearer to an item than its own, and no two are nearer to each other than the spread. An item is in exactly the nodes that its own is in, or is noise with it. Without thinning, each item is its own representative and the spread is 0.
13. The shape is worked out from the representatives alone, in the list's order, as if they were the whole list. So in rules 3, 4 and 9, the items are the representatives, and each counts once. It's the representative's score that has to be in a range. The one exception is `min_neighbors`, for which a representative's neighbors are all the other items that it, and its neighboring representatives in the band, stand for.

**Defaults**

14. Adding copies of items to the end of the list never changes the default radius, even if rounding puts them up to 1e-9 from 0, unless all the items are copies of one. Those are neighbors at the default radius. Copies need only be found for a distance that's the same in either order. Items within 1e-9 that no third tells apart are copies. In a long list where many different items are equally far apart, a copy whose scores differ from its original's may be missed, as README.md says. With thinning, this holds unless all the representatives are copies of one, or a copy takes another item's place within the limit.
15. Choosing the default radius doesn't ask about every pair of a long list, though it may about items that have the same scores, or to confirm a copy whose distance rounds to just above 0.
16. A range never changes the default radius or slicings.

**Callers**

17. A score, a distance or a range that makes no sense is refused, and never shapes the answer. For a distance, that's NaN or anything below -1e-9. From there up to 0, it counts as 0 wherever it's used. A range is refused unless both ends are finite and low is below high, and so is one for ranked scores, or for a second score that isn't given.
18. A program that imports the package can be released without proving any of the package's claims, unless its own claims rest on them.

## Other rules
- Rounding decides for a score whose distance from a band is a billionth of its width, to about three digits.
- A score that never varies gets one band, unless it has a range. Bands with no items are skipped.
- The tolerance at a range's end comes from the width of a band, so an item that's just past the end can be in a node in one view, and noise in another.
- An item with too few neighbors to grow a cluster joins that of its nearest neighbor which has enough. A tie goes to the earlier item.
- The distance is given the earlier item first, and never an item and itself. It isn't asked about every pair, so a bad distance is refused only if it's asked for.
- The default radius comes from a fixed sample of 400 items, and ignores distances that are 0 or infinite. The same input always gets the same answer, but reordering the items can change that sample, and how ties fall.
- Of two items that are copies, the earlier counts. A further copy that comes after both isn't asked to tell them apart. If the two are exactly 0 apart, or an earlier third is just as near to both, they may be compared with only a sample of 400.
- Where loops could be chosen in several ways, the shortest are. Among nodes that overlap three deep, a small one counts as longer, so a loop follows the bulk of a thick ring. A tie goes to the loop whose nodes are smaller, and then their members decide.
- A branch leaves out the node at its fork, or the several nodes of a thick fork, but for those that the next rule gives it. It includes its twigs, which are dead ends that are too short to be branches. Its nodes, twigs and all, are in order of how far out their items reach. One that has no tip may list its nodes from either end.
- A stretch with a fork or a loop at each end takes the nodes of a thick fork that lead only to it, unless it would then be in strands. If it's short, it takes in the fork's mouth too, so it can be linked to an arm. Those nodes count toward `min_branch_length`, if the stretch is then longer than it's wide. Two forks that are side by side count as one, with no branch between them.
- In a thick figure, an arm that's only a little longer than it's wide can be a branch or not. That may change with the order of the items, since their positions settle ties.
- The tip is the last of the nodes that hold the branch's farthest item. That's the farthest, by the caller's distance, of the items that are the most links from the fork.
- A stretch that meets a loop isn't a branch if it's at least as wide there as it's long. Both are estimated from how the nodes overlap, and not from how many items they have, so a busy loop doesn't hide its tail. A tail that's a little longer than it's wide can go either way. A stretch that's in several strands is measured whole, so all of them are branches or none is.
- Between two slicings, the most alike features are paired first, and each has at most one partner. A tie goes to the feature whose members come first in the list.
- One slicing alone is allowed, and then nothing is stable. Two slicings are repeats if they differ only in how `second_bands` is written, in that field when there's one score, or in the bands of a score that never varies when the other does.
- Of views with equally many stable features, the clearest is the one with the fewest unstable ones, and then the earliest.
- The slicings are checked after thinning, so a bad distance that thinning meets is refused first. Ranges are checked before any distance is asked for.
