# Notes

## Open questions about the spec
- **What can be unraveled?** The spec doesn't say whether a player may pick any garment. The yarn is
  never cut, so here work comes back newest first, and waste that lies in the way comes back with
  it. That's the only way in which the strand itself keeps its original order.
- **May a player unravel forever?** Then the ends would never have to meet. Here each player may
  unravel three times in a duel.
- **Is a rival's score private?** Here it's shown, since knowing who leads decides when to hurry.
  So are the kind and the length of each move, but never its colors.

## Rules that must always hold
1. No yarn appears or vanishes. Garments, waste and ball add up to the original length, and the
   strand that's laid out at the end is the one that was dealt.
2. Unraveling gives me back the exact colors, in their original order.
3. My row matches only if every stitch has an allowed color, and I only have points for finished
   stripes whose rows all match.
4. Until the duel is over, I see only a short way along my own end, and my rival sees neither my
   yarn nor my patterns.
5. We take turns. Nobody moves twice or touches my work, and a refused move costs me nothing.
6. Every duel ends. My rival can't keep me there by unraveling, stalling or hanging up.
