// The picture is drawn in centimeters, since browsers set very small text badly.
import ../sim/ground { Vec }

pub const picture_width = 2700.0
pub const picture_height = 1500.0

pub fn cm(meters: F64) -> F64 { (meters * 1000).round() / 10 }

pub fn degrees(heading: Vec) -> F64 { heading.y.atan2(heading.x).to_degrees().round_to(1) }
