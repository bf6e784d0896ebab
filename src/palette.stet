// The colors. Red and yellow are kept for trouble, so no tint uses them.
import extra/tui { Style }

const tints: [u8; 6] = [24, 22, 54, 30, 94, 60]

pub const muted = Style { dim: true }
pub const strong = Style { bold: true }
pub const unexplained = Style { dim: true }
pub const doubled = Style { color: :numbered(16), background: :numbered(220), italic: true }
pub const flagged = Style { color: :numbered(231), background: :numbered(160), bold: true }
pub const map_cursor = Style { color: :numbered(51), background: :numbered(21), bold: true }
pub const problem_text = Style { color: :red, bold: true }
pub const warning_text = Style { color: :yellow }
pub const good_text = Style { color: :green }

// `rank` is a field's place in the file's order, so neighbors differ.
pub fn tint(rank: Size) -> Style {
  Style { color: :numbered(255), background: :numbered(tints[rank % tints.size]) }
}
