// The colors that the screens and their wording share. Nothing is shown by color alone.
import extra/tui { Style }
import ./cast { Id }

pub const plain = Style {}
pub const strong = Style { bold: true }
pub const muted = Style { dim: true }
pub const good = Style { color: :green, bold: true }
pub const warning = Style { color: :red, bold: true }

// These are middle tones, which can be read on a light or a dark background.
const character_colors: [u8; 8] = [32, 172, 71, 169, 37, 136, 98, 131]

pub fn of(who: Id) -> Style {
  Style { color: :numbered(character_colors[who % character_colors.size]) }
}

pub fn name_of(who: Id) -> Style { Style { ..of(who), bold: true } }
