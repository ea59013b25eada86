// How two boxes lie, each of which has a left, a right, a top and a bottom. Touching isn't overlapping.
export const overlap = (a, b) => a.left < b.right && b.left < a.right && a.top < b.bottom && b.top < a.bottom
export const isAcross = (box, outer) => box.left >= outer.left && box.right <= outer.right
export const isWithin = (box, outer) => isAcross(box, outer) && box.top >= outer.top && box.bottom <= outer.bottom

export function distanceTo({ left, right, top, bottom }, { x, y }) {
  return Math.hypot(Math.max(left - x, 0, x - right), Math.max(top - y, 0, y - bottom))
}
