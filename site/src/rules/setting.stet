// A chart's name or a boat's heading. A tab may save one long after it was set, so each carries its
// time, and the one that was set last stands.

// `set_at` is in milliseconds since 1970, or is 0 if nothing says when the value was set.
pub data Setting<T> { value: T, set_at: Int }

// The new value counts as later than the old one, even if the device's clock has been set back.
pub fn Setting.changed_to(self, take value: T, now: Int) -> Setting<T> {
  Setting { value, set_at: max(now, @set_at + 1) }
}

// On a tie, this one stands.
pub fn Setting.or_later(take self, take other: Setting<T>) -> Setting<T> {
  if other.set_at > @set_at { other } else { self }
}
