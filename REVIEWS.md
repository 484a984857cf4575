# Reviews

## 2027-01-09, at cdaeced
A ring of n is the points (cos t, sin t), for t = 2πk/n and k from 0 to n - 1. The distance is the straight-line one, the score is y, and options have their defaults, unless a case says otherwise.

### What was tried
- 3,000 random calls were compared with a separate model, whose bands use exact fractions. They mixed ranges, ranks, thinning, two scores, many ties, 0 to 160 items, and units from 5e-324 to 1e300. The representatives and nodes agreed, there was one loop for each gap, and every match was real and mutual. Nothing panicked.
- Known figures were run with one thing changed: a score's sign, a part's density, the overlap (up to 0.9), or the number of glitches. They were rings with tails or handles, forks, bars and filled shapes.
- Cosine, Hamming and infinite distances, 2^63 - 1 bands, and 100,000 items in a range (8 s) showed no fault.
- The package was added to a new program, as README.md says.

### Bugs, worst first
**1. A program that imports the package can't be released.**
- Input: run `stet new app tool`, and remove the starter's tests and src/rules.stet. In app, run `stet add PATH/TO/THIS/FOLDER shapes/mapper`, put README.md's first example in src/main.stet, and run `stet release`.
- Right answer: a release, since SPEC.md asks for a package that other programs import. The same steps give one at ce3fdf0, before thinning.
- It did: `release: FAILED: 4 claims aren't proved`. They're the package's own, at mapper.stet:492 and 577, and src/proofs/clusters.stet:110 and 176. `stet prove` fails there too, with `--thorough` or without. A second caller, whose items are lists, failed on the first two. `stet run` works, and the claims are proved in the package's own folder.

**2. With two scores, changing the sign of one makes a fork's branches vanish, though the graph is the same.**
- Input: a Y with three bars from the origin, to (-40, 0), (0, -40) and (20, 40). Each is 8 wide, with square ends. The items are the 1,036 whole-number points in them or on their edges, in order of x and then y. Call it with `Scores.two(x, y)`, and then with `Scores.two(-x, y)`.
- Right answer: three stable branches both times (rule 8). Each view has the same clusters and links in both calls, and only their numbers differ.
- It did: three stable branches in every view for x, and no stable branch in any view for -x. Three of those five views have no branch at all.
- On 150 random Ys, the sign changed the number of stable branches in 34. That includes 3 of the 57 whose arms were at least 12 times as long as they're wide.
- It also happens to a figure with no arms. The filled triangle of whole-number points with 0 ≤ y ≤ x < 40 has three stable branches in every view for x, and no branch for -x.

**3. A long, thin tail isn't a branch at all if the loop that it leaves is busy.**
- Input: a ring of 20,000, and then the 150 points (0, 1 + k/50), for k from 1 to 150. Use `Scores.two(x, y)`, a radius of 0.1, and five slicings of 20 to 24 bands with an overlap of 0.5.
- Right answer: each view lists the tail as a branch (rule 8). It's a line three times as long as the ring's radius. In every view it has 22 or more nodes of its own, the loop is stable and nothing is noise. NOTES.md excuses only a tail that's "a little longer than it's wide".
- It did: `branches` is empty in the first four views, and the fifth has one unstable branch. With a ring of 2,000, or thinned to 400, every view has the tail as a stable branch.
- It was also seen in single views with one score at an overlap of 0.6, and with two at the default overlap.

### For the owner to decide
These follow the written rules, but each can mislead a user without warning.
1. **With thinning, a few glitches defeat a range.** Take a ring of 10,000 and the 40 points (0, 60 + 10k), with a range of -1 to 1 and a limit of 300. The glitches are 0.4% of the items, and are all noise, but they set the default radius to 90 and the loop is gone. With 30 glitches, or without thinning, it's found. With 300, the whole ring gets one representative, so giving a radius doesn't help. Should items outside a range be left out of thinning and the default radius?
2. **A glitch that's noise still stretches the other score's bands.** Take a ring of 300 whose first score is 7, with a range of 0 to 20, and whose second is y. Add the point (60, 60), with both scores 60. It's noise, but the loop is gone until the second score has a range too.
3. **A glitch in a score can turn good items into noise** (NOTES.md's first question). Put the point (0, 1), with a score of 999, before a ring of 300. With a range of -1 to 1 and a limit of 50, seven items of the ring are noise with it.
4. **One glitch gets repeated slicings accepted** (see NOTES.md's second question). Give a ring of 300 a second score that's always 7, with a range of 0 to 20. Slicings of 8 bands that differ only in `second_bands` (3, 4 and 5) are refused. Add one item whose second score is 999, and they're accepted, though it's noise. They find the same clusters, so any accident would be stable.
5. **A radius that's below the spread breaks the shape apart.** A ring of 10,000 has its loop at a radius of 0.02. With a limit of 100 too, the spread is 0.049, so no two representatives are neighbors. There's no loop, no noise and no refusal.
6. **Without thinning, a rare tail is easily lost.** Take a ring of 1,000, and the 100 points (0, -1 - k/50), for k from 1. Every view has the branch, but none calls it stable. Its size goes from 97 to 279 with how much of the ring it takes in. A limit of 300 mends that.
7. **A closed handle can be called a stable dead end.** Take a ring of 600 at z = 0. Add 199 points that divide the chord from t = 2.48 to t = 5.45 evenly, with the kth raised to z = 3 sin(πk/200). Use the score y + z/2, a radius of 0.15 and 20 to 24 bands. Every view has the handle's loop, but none calls it stable, so the handle is a stable branch with a tip. With 2.5 in place of 2.48, the clearest view has two stable loops and no branch.

## 2027-01-09, second review, at 6315dd1
Rings and defaults are as above, and the code hasn't changed since. Two more inputs are used here:
- **The Y** is (0, 0), and then three arms of 100 points each: (0, -k/100), (-k/100, k/100) and (k/100, k/100), for k from 1 to 100. Items 100, 200 and 300 are the arms' ends.
- **n windows** are the sets of ten numbers k to k + 9, mod n, for k from 0 to n - 1. Their distance is Jaccard's, 1 - shared / either, so they form a ring in which most pairs are exactly 1 apart. Their x and y are those of a ring of n.

### What was tried
- Tips and the order of a branch's nodes were compared with the known ends of a Y, at overlaps from 0.4 to 0.8.
- 3,000 rotated lines, arcs, rings, strips, forks and rings with tails were run by one score and two. So were stars, grids of loops, tubes and sheets with a hole, and figures with tied, rounded or ranked scores.
- Distances were counted and timed with Jaccard's and with a capped one. Fine slicings (40,000 nodes) and wide overlaps (up to 0.95) took about a second or less.
- Adding copies never changed the default radius in 200 random calls with Jaccard's, capped and infinite distances.
- An importing program used borrowed text as items, a distance that fails, counts its calls or calls `summarize`, `.of` on bad numbers, and the largest counts. None showed a fault.

### Bugs, worst first
**1. Choosing the default radius takes minutes when most pairs are equally far apart.**
- Input: 60,000 windows, with `Scores.two(x, y)` and no options.
- Right answer: a second or two. README.md says that time grows with the square of a band's size, and that 100,000 items take 4 s by two scores. Given the radius that it goes on to choose, the same call takes 0.2 s and asks for 2.4 million distances.
- It did: 71 s and 1.8 billion distances, which is about one for every pair in the whole list. 30,000 windows took 17 s. Using 40 to 44 bands saved nothing. No item is a copy.
- It also happens with a cap. Take a ring of 400,000, with `Scores.two(x, y)` and 100 to 104 bands. The straight-line distance takes 4 s. The lesser of that and 0.01 takes 301 s and 68 billion distances, and gets the same radius and as many nodes, links and loops.

**2. A branch's `tip` often isn't its free end, and its nodes aren't in order.**
- Input: the Y, with `Scores.two(x, y)` and no options.
- Right answer: the three tips hold items 100, 200 and 300. `Feature` says that the tip is "the node at a branch's free end", and README.md that `nodes` are in order. Each arm is a plain line, so its end isn't in doubt.
- It did: in all five views, the left arm's tip is partway along it. In the clearest, it has items 162 to 176, though another node of the same branch has item 200. The right arm is its mirror image, and its tip has items 262 to 300. A caller who reads the tip to see where a drift ends up gets the wrong state.
- With the Y turned in steps of 3°, 112 of the clearest views' 360 stable tips missed their arm's end.
- It happens with one score too, given 20 to 24 bands and an overlap of 0.6. In the first view, the lower arm's nodes are in bands 7, 8, 5, 6, 3, 4, 1, 2 and 0, in that order. In the second, the left arm's tip is in band 19, and its end is in band 20.

**3. The sign of a score decides whether a fork has branches, even with one score and thin arms.** This widens the first review's bug 2, which needed two scores and a thick figure.
- Input: the Y, with 10 to 14 bands and an overlap of 0.55. Call it with the score y, and then with -y.
- Right answer: three stable branches both times (rule 8). Each view has the same clusters in both calls.
- It did: three stable branches in every view for -y, and no stable branch in any view for y. Two of those views have no branch at all.

### For the owner to decide
These follow the written rules, but each can mislead a user without warning.
1. **`.ranked()` cuts a shape apart wherever many scores tie.** A ring of 300, and then 20 copies of (1, 0), has a stable loop in every view. Ranked, it has none that's stable, and with 60 copies no loop at all. The Y by `Scores.two(x, y)` loses all three branches when it's ranked, since one arm ties in x. README.md recommends ranks for skewed scores, such as those of a machine that often idles, and doesn't warn of this.
2. **With a distance that has a greatest value, the default radius can make all items neighbors.** For 6,000 windows it's 1, so each band is one node and there's no loop. At a radius of 0.5, every view has the stable loop. Should the default ignore such a distance, as it does infinity?
3. **With such a distance, thinning can put unrelated items with the first one.** With 6,000 windows and a limit of 300, about half of them share nothing with any representative. Band 0's node then has 3,370 members, with scores from -1 to 0.19, and nothing is noise. The only sign is a spread of 1.
4. **By two scores, a large hole can be in every view and stable in none.** Take a tube of 40 rings of 60, at z = 0, 0.1 and so on to 3.9, with `Scores.two(y, z)`. Each view has one loop, but they go round at different heights, so none is stable, even at a `min_shared_percent` of 10. The same goes for a grid of 100 by 100 points without its middle 50 by 50, by x and y with 20 to 24 bands. That one is stable at 20 percent, which the package's own tests of sheets use, but README.md doesn't say so.
