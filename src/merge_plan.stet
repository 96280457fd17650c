// Chooses which points of a distribution survive a merge. Any choice is safe, since the weight of
// the others moves to later times. This one only decides how tight the bounds are, so it can use
// floats.
import ./distribution { Point }

pub type PointLimit = Int where it >= 1

// Returns the rising indexes of the points to keep, which end with the last point's.
//
// The harm of moving weight is the distance that it moves, times its share of the tail that starts
// there. So a one-in-a-billion tail gets as much care as the bulk. A point is kept when passing it
// would take the harm done since the last one over an allowance.
pub fn points_to_keep(points: [Point], limit: PointLimit) -> List<Size> {
  require points.size > limit

  claim 1 <= result.size <= limit
  claim result[result.size - 1] == points.size - 1
  claim every index in result { index < points.size }
  claim every i in 1..result.size { result[i - 1] < result[i] }

  // What it costs to move a unit of weight from each point to the next.
  var prices = List.filled(points.size - 1, 0.0), tail = 1.0, spread = 1.0
  for i in reverse 0..prices.size {
    // The last point may hold the residue of all the rounding so far. If it counted, it would make
    // the true tail look cheap to move, and so would grow exponentially over a long span.
    is_next_last = i + 1 == prices.size
    if not is_next_last { tail += F64(points[i + 1].weight) }
    prices[i] = F64(points[i + 1].time - points[i].time) / tail
    if not is_next_last { spread += (F64(points[i].weight) * prices[i]).sqrt() }
  }

  // A run's harm grows as the square of its length, which gives the first guess and each next one.
  // They aim a little under the limit. One wide gap can make the first guess far too generous.
  aim = 0.975 * F64(limit)
  var allowance = (spread / aim).powi(2) / 2.0, has_been_over = false
  loop {
    kept = within_allowance(points, prices, allowance)
    if kept.size > limit {
      has_been_over = true
    } else if has_been_over or F64(kept.size) >= 0.95 * F64(limit) {
      return kept
    }

    allowance *= (F64(kept.size) / aim).powi(2)
  }
}

fn within_allowance(points: [Point], prices: [F64], allowance: F64) -> List<Size> {
  require prices.size == points.size - 1

  var kept = List<Size>(), moving = 0.0, harm = 0.0
  for i, price in prices {
    moving += F64(points[i].weight)
    harm += moving * price
    if harm > allowance {
      kept.push(i)
      (moving, harm) = (0.0, 0.0)
    }
  }

  kept.push(prices.size)
  kept
}
