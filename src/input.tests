// What the action's mistake says, or "none" if it succeeds.
pub fn mistake_in(action: fn() fails Mistake) -> Text {
  action() catch mistake { return mistake.message }
  "none"
}
