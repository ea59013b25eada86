// Holds that several scripts play on rope 7, in milliseconds, one for each needle. They're as in
// site/src/testing/holds.tests, which tests the seams that they sew.

// Six seams of twelve strands.
export const perfectGame = [2950, 3300, 3350, 3800, 4000, 4450]

// Both are far too early, so every strand is soon lost. It's a quick way to a summary.
export const shortGame = [400, 400]

// Two clean seams, and then the rope runs out.
export const ruinedGame = [2950, 3300, 400, 400]

// These leave the game under way, with a thinner rope.
export const downToEleven = [3150]
export const downToNine = [2950, 3400]
