// What the screen's colors mean. Each goes with words, for terminals that have none.
import extra/tui { Style }

pub const plain = Style {}
pub const strong = Style { bold: true }
pub const muted = Style { dim: true }
pub const good = Style { color: :green, bold: true }
pub const caution = Style { color: :yellow, bold: true }
pub const alarm = Style { color: :red, bold: true }
