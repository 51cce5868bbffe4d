// Why no part of a stone is much higher than its middle, however long the stone is.
part of carving

proof fn dome_outweighs_tilt(dome: F32, tilt: Vec2, spread: Vec2) {
  require 0.21 <= dome <= 0.43, tilt.x.abs() <= 0.16, tilt.y.abs() <= 0.16
  require spread.x.abs() <= 1e9, spread.y.abs() <= 1e9

  claim -9e18 <= 1 - dome * spread.length_squared() + tilt.dot(spread) <= 1.14

  tilt_stays_low(tilt.x, spread.x)
  tilt_stays_low(tilt.y, spread.y)
}

proof fn tilt_stays_low(tilt: F32, spread: F32) {
  require tilt.abs() <= 0.16, spread.abs() <= 1e9

  claim (tilt * spread).abs() <= 0.05 + 0.17 * (spread * spread)

  prove (tilt * spread).abs() <= 0.161 * spread.abs() + 0.001
}
