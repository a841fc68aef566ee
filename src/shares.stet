// Dividing a limited amount of time among those who want it.
import ./units { Millis }

// Gives each one what it wants if there's enough, and otherwise divides all of `available` in
// proportion to the wants.
pub fn share(available: Millis, wants: [Millis]) -> List<Millis> {
  claim result.size == wants.size
  claim every i in 0..wants.size { result[i] <= wants[i] }
  claim result.sum() == min(available, wants.sum())

  wanted = wants.sum()
  if wanted <= available { return copy wants }

  // Each division's remainder is carried into the next, so that rounding loses nothing.
  var shares = List<Millis>(), carry = 0
  for at, want in wants {
    invariant shares.size == at and every i in 0..at { shares[i] <= wants[i] }
    invariant 0 <= carry < wanted and shares.sum() * wanted + carry == available * wants[..at].sum()

    due = available * want + carry
    shares.push(due / wanted)
    carry = due % wanted
  }

  shares
}

expect share(1000, [100, 0, 300]) == [100, 0, 300]
expect share(200, [100, 0, 300]) == [50, 0, 150]
expect share(100, [70, 70, 70]) == [33, 33, 34]
expect share(0, [5]) == [0]
expect share(0, []) == []
