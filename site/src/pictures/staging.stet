// The stage's size, and the three kinds of unit that are drawn on it:
// - The stage's units, in which it's always the same size.
// - The urn's units, which profile.stet draws in. They shrink as the stage draws back.
// - A tag's units, in which it's always the same size. They grow on a small screen.

// How far the stage reaches from the middle of the urn's foot, in its own units.
pub const to_side = 260.0
pub const to_top = 600.0
const to_bottom = 65.0

pub const width = 2.0 * to_side
pub const height = to_top + to_bottom

// One of the urn's units is `zoom` of the stage's, and one of a tag's is `enlarged` of them.
pub data Scale { zoom: F64, enlarged: F64 }

pub fn Scale.urn_to_stage(self, length: F64) -> F64 { length * @zoom }

pub fn Scale.tag_to_stage(self, length: F64) -> F64 { length * @enlarged }

pub fn Scale.stage_to_tag(self, length: F64) -> F64 { length / @enlarged }

pub fn Scale.tag_to_urn(self, length: F64) -> F64 { length * @enlarged / @zoom }
