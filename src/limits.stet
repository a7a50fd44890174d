// The limits that make a record a key item.

import ./points { Point }

pub data Limits { low: Point?, high: Point? }

// Whether a value is at or above the high limit, or at or below the low one.
pub fn Limits.is_key(self, value: Point) -> Bool {
  (@high is some(high) and not value.is_below(high))
    or (@low is some(low) and not low.is_below(value))
}
