// Where things are on the two stages, in steps. These were worked out by hand, and aren't taken from
// paint/stage.stet, so that a slip there can't move them too.
export const wideStage = {
  eye: { x: 935, y: 335, reach: 175 },
  patch: { x: 960, y: 400, reach: 275 },
}

export const tallStage = {
  eye: { x: 435, y: 610, reach: 175 },
  patch: { x: 365, y: 640, reach: 242 },
  footOfHat: 224,
  footOfRopeAtFist: 1110,
}
