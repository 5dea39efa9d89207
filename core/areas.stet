// A region's area under each method, and whether the methods agree on it.

import ./methods { Method }

// Each is in units of value times position, and is positive in the direction of the peaks.
pub data Areas { asymmetric_smoothing: F64, rolling_minimum: F64, convex_hull: F64 }

pub fn Areas.under(self, method: Method) -> F64 {
  match method {
    :asymmetric_smoothing => @asymmetric_smoothing
    :rolling_minimum => @rolling_minimum
    :convex_hull => @convex_hull
  }
}

pub fn Areas.is_finite(self) -> Bool {
  @asymmetric_smoothing.is_finite() and @rolling_minimum.is_finite() and @convex_hull.is_finite()
}

// The greatest difference between two methods' areas.
pub fn Areas.spread(self) -> F64 {
  max(
    (@asymmetric_smoothing - @rolling_minimum).abs(),
    max((@asymmetric_smoothing - @convex_hull).abs(), (@rolling_minimum - @convex_hull).abs()),
  )
}

// How far two methods' areas may differ: by a fixed area, or by a fraction of the region's area
// under the chosen method, where 0.1 is 10%.
pub type Margin = area(F64) | fraction(F64)

pub fn Margin.is_valid(self) -> Bool {
  match self {
    :area(amount) | :fraction(amount) => amount.is_finite() and amount >= 0.0
  }
}

// The difference that's allowed for a region with this area.
pub fn Margin.allowance(self, area: F64) -> F64 {
  match self {
    :area(amount) => amount
    :fraction(amount) => amount * area.abs()
  }
}

pub fn Areas.is_uncertain(self, chosen: Method, margin: Margin) -> Bool {
  @spread() > margin.allowance(@under(chosen))
}
