// Why noise stays from -1 to 1. The odd limits leave room for rounding.
part of noise

const are_gradients_short: Bool = gradients.all(is_short)

fn is_short(gradient: Vec2) -> Bool {
  gradient.x.abs() <= 1.5 and gradient.y.abs() <= 1.5 and gradient.length_squared() <= 1.989
}

proof fn gradient_is_short(i: Int) {
  require 0 <= i < 16

  claim is_short(gradients[i])

  prove are_gradients_short
}

// For any two vectors, a·b is at most a²/4 + b².
proof fn slope_stays_low(gradient: Vec2, x: F32, y: F32) {
  require is_short(gradient), -1 <= x <= 1, -1 <= y <= 1

  claim gradient.dot(vec2(x, y)).abs() <= 0.4974 + y * y + x * x

  product_stays_low(gradient.x, x)
  product_stays_low(gradient.y, y)
}

proof fn product_stays_low(a: F32, b: F32) {
  require a.abs() <= 1.5, -1 <= b <= 1

  claim (a * b).abs() <= a * a / 4 + b * b + 0.00001

  prove (a / 2 - b) * (a / 2 - b) >= 0
}

proof fn blend_stays_low(first: F32, second: F32, a: F32, b: F32, share: F32) {
  require 0 <= share <= 1.00002, 0 <= a <= 3.1, 0 <= b <= 3.1
  require -a <= first <= a, -b <= second <= b

  claim mix(first, second, share).abs() <= a * (1 - share) + b * share + 0.0002
}

// A slope grows away from its corner, but its share of the blend shrinks faster.
proof fn easing_stays_low(first: F32, second: F32, t: F32, base: F32) {
  require 0 <= t <= 1, 0 <= base <= 2
  require first.abs() <= base + t * t, second.abs() <= base + (t - 1) * (t - 1)

  claim mix(first, second, ease(t)).abs() <= base + 0.2509

  prove 0 <= ease(t) <= 1.00002
  prove t * t + ease(t) * (1 - 2 * t) <= 0.2505

  blend_stays_low(first, second, base + t * t, base + (t - 1) * (t - 1), ease(t))
  prove (base + t * t) * (1 - ease(t)) + (base + (t - 1) * (t - 1)) * ease(t) <= base + 0.2506
}
