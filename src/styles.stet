// The styles that the parts of the screen share.
import extra/tui { Style }

pub const highlighted = Style { reverse: true }
pub const underlined = Style { underline: true }
pub const muted = Style { dim: true }
