import ./curves { Shape }
import ./declines { Decline, Span }

test "the peak of a curve is its highest day, whatever her own decline" (
  tenths: Tenths,
  first: u8,
  days: u8,
) {
  span = Span { first, last: Int(first) + Int(days) }
  curve = Curve {
    shape: Shape { rise: 0.2, decline: 0.002 },
    log_scale: 7.5,
    own_decline: Decline.new(F64(tenths) / 10.0, span),
  }

  highest = List.filled_by(601, day => curve.milk(day)).max() else 0
  expect highest - 1 <= peak(curve, 600) <= highest
}
