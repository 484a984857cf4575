# Notes

## Open questions
- **Does a feature's own slicing count toward "the required number of slicings"?** Here it doesn't. Only matches in other slicings count, which is the stricter reading.
- **What is a branch?** The spec doesn't say. Here it's a stretch with no fork in it, which leaves a fork or a loop. So a Y has three branches, and a plain line has none.
- **How alike is "matched by membership"?** Here the two features have to share half of the items that are in either, unless the caller asks for another share.

## Rules that must always hold
1. No item is lost. Each is in at least one node or is listed as noise, and never both.
2. Two nodes are linked exactly when they share an item.
3. A branch or a loop is called stable only if the required number of other slicings each have one with much the same members.
4. A loop goes around a real gap in the graph. Bands that only overlap each other don't make one, and no gap is reported twice.
5. A branch's or a loop's members are exactly the items of its nodes.
6. A score or a distance that makes no sense is refused, and never shapes the answer.
