// Who has hold of the button. Only the key or the finger that took hold can let go, so a stray
// second one does nothing.
pub type Holder = key(Text) | finger(Int) | mouse

pub var current: Holder? = none

// Returns false if another has hold already.
pub fn take_hold(take by: Holder) -> Bool {
  if @current is some(other) and other != by { return false }
  @current = by
  true
}

pub fn forget() { @current = none }
