// The inputs that the tests of `ride` and `cart` generate. They're small, to keep each run quick.
pub type PictureSide = Int where 1 <= it <= 6
pub type TileSide = Int where 100 <= it <= 400
pub type Place = Int where -500 <= it <= 500
pub type WheelRadius = Int where 0 <= it <= 500
pub type TireWidth = Int where 0 <= it <= 500
pub type TileCount = Int where -3 <= it <= 3
