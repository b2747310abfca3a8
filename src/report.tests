// These start from a printed figure, and build totals that are exactly half a last digit above it,
// or the least step to either side of that.

type Hundredths = Int where 0 <= it < 200_000_000_000  // An error is under two billion units.
type Cases = Int where 1 <= it <= 1 << 32

test "each mean goes up from an exact half, and not before" (below: Hundredths, cases: Cases) {
  (step, sign) = (each(-1, 0, 1), each(1, -1))
  half = i128(10 * below + 5)
  absolute = half * cases + step
  sum = Totals { absolute, squared: half * half * cases + step, bias: sign * absolute }

  nearest = if step < 0 { below } else { below + 1 }
  shown = "{nearest / 100}.{(nearest % 100).zero_pad(2)}"
  expect means(sum, cases) == [shown, shown, if sign > 0 { "+{shown}" } else { "-{shown}" }]
}

type Scale = Int where 2 <= it <= 1 << 56

test "a percentage goes away from zero at an exact half, and not before" (
  tenths: u32,
  scale: Scale,
) {
  (step, sign) = (each(-1, 0, 1), each(1, -1))
  below = if sign > 0 { Int(tenths) } else { Int(tenths) % 1000 }  // No error falls by over 100%.
  before = 2000 * i128(scale)
  after = before + sign * (i128(2 * below + 1) * scale + step)

  nearest = if step < 0 { below } else { below + 1 }
  shown = "{if sign > 0 { "+" } else { "-" }}{nearest / 10}.{nearest % 10}%"
  expect change(before, after) == shown
  expect effect_cells(Effect { before, after }).last() == shown
}
