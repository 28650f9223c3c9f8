// Binary angles. A full turn is 2^64 units, so the wrapping of a u64 is the wrapping of the circle.

// A direction, measured counterclockwise from the positive x axis, in units of 2^-64 of a turn.
pub data Angle { units: u64 }

pub const zero = Angle { units: 0 }
pub const eighth_turn = Angle { units: 1 << 61 }
pub const quarter_turn = Angle { units: 1 << 62 }
pub const half_turn = Angle { units: 1 << 63 }

pub fn Angle.plus(self, other: Angle) -> Angle {
  claim result.units == (@units + other.units) % (1 << 64)

  Angle { units: @units +% other.units }
}

pub fn Angle.minus(self, other: Angle) -> Angle {
  claim result.plus(other) == self

  Angle { units: @units -% other.units }
}

pub fn Angle.negated(self) -> Angle {
  claim result.plus(self) == zero

  zero.minus(self)
}

// A turn can't be divided into this many counts, since the number isn't positive.
pub data InvalidPerTurn { per_turn: Int }

InvalidPerTurn is Shown {
  fn text(self) -> Text { "can't divide a turn into {@per_turn} counts" }
}

// Returns the angle that's nearest to count / per_turn of a turn, such as an encoder's position.
pub fn Angle.from_count(count: Int, per_turn: Int) -> Angle fails InvalidPerTurn {
  claim fails == (per_turn <= 0)
  claim if fails InvalidPerTurn(refusal) { refusal.per_turn == per_turn }

  if per_turn <= 0 { fail InvalidPerTurn { per_turn } }
  nearest_angle(count, per_turn)
}

pub fn Angle.from_degrees(degrees: Int) -> Angle { nearest_angle(degrees, 360) }

fn nearest_angle(count: Int, per_turn: Int) -> Angle {
  require per_turn > 0

  within_turn = i128(count.floor_mod(per_turn))
  Angle { units: u64((within_turn * (1 << 64) + per_turn / 2) / per_turn) }
}

// Returns the nearest of per_turn equal marks around the circle, numbered from 0. An angle that's
// halfway between two marks goes away from 0°, so that negating an angle negates its count. At
// exactly 180° it goes counterclockwise.
pub fn Angle.to_count(self, per_turn: Int) -> Int fails InvalidPerTurn {
  claim fails == (per_turn <= 0)
  claim if fails InvalidPerTurn(refusal) { refusal.per_turn == per_turn }
  claim if succeeds { 0 <= result < per_turn }

  if per_turn <= 0 { fail InvalidPerTurn { per_turn } }

  // The product is in units of 2^-64 of a mark, so adding 2^63 rounds it, and sends a tie up. Past
  // 180° that would be toward 0°, so one less is added there, which sends only a tie down.
  half_mark: i128 = if @units <= half_turn.units { 1 << 63 } else { (1 << 63) - 1 }
  nearest = (i128(@units) * per_turn + half_mark) >> 64
  if nearest == per_turn { 0 } else { Int(nearest) }
}

// Like to_count, but numbers the marks from the half turn onward as negative, so that with 360 of
// them the result is from -180 to 179.
pub fn Angle.to_signed_count(self, per_turn: Int) -> Int fails InvalidPerTurn {
  claim fails == (per_turn <= 0)
  claim if fails InvalidPerTurn(refusal) { refusal.per_turn == per_turn }
  claim if succeeds { -per_turn <= 2 * result < per_turn }
  claim if succeeds { result.floor_mod(per_turn) == @to_count(per_turn) }

  count = @to_count(per_turn)
  if count < per_turn - count { count } else { count - per_turn }
}

// Splits an angle into whole quarter turns, and the units that are left either way.
pub inline fn nearest_quarter(angle: Angle) -> (Int, Int) {
  claim 0 <= result.0 < 4 and -(1 << 61) <= result.1 < 1 << 61
  claim ((result.0 << 62) + result.1 - angle.units) % (1 << 64) == 0

  shifted = angle.plus(eighth_turn).units
  (Int(shifted >> 62), Int(shifted % quarter_turn.units) - Int(eighth_turn.units))
}
