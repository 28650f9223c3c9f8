// Sines, arctangents and vector lengths from shifts and additions, as accurate as you ask for.

pub module

import ./angle as angles

pub type Angle = angles.Angle

pub const zero_angle: Angle = angles.zero
pub const eighth_turn: Angle = angles.eighth_turn
pub const quarter_turn: Angle = angles.quarter_turn
pub const half_turn: Angle = angles.half_turn
