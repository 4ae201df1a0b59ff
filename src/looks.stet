// The game's glyphs and colors. Colors are numbers in the terminal's palette of 256.
import extra/tui { Run, Style }
import ./grid { Direction }
import ./scene { Image }

// How a cell is drawn. The glyphs differ enough to play without color.
pub data Look { glyph: Text, ink: u8, paper: u8 }

const backdrop: u8 = 233
const rail_ink: u8 = 213

pub const blank = Look { glyph: "  ", ink: backdrop, paper: backdrop }

// In 16 colors, any darker gray would be the same as the floor's.
pub const wall = Look { glyph: "██", ink: 248, paper: 248 }
pub const filmed_wall = Look { glyph: "▓▓", ink: 67, paper: 24 }
pub const floor = Look { glyph: "  ", ink: 180, paper: 238 }
pub const filmed_floor = Look { glyph: "· ", ink: 117, paper: 24 }
pub const dark_display = Look { glyph: "░░", ink: 240, paper: 16 }
pub const filmed_display = Look { glyph: "·░", ink: 25, paper: 17 }
pub const arriving = Look { glyph: "++", ink: 120, paper: 22 }
pub const fading = Look { glyph: "--", ink: 224, paper: 131 }
pub const exit = Look { glyph: "[]", ink: 16, paper: 46 }
pub const bench = Look { glyph: "==", ink: 223, paper: 94 }
pub const filmed_bench = Look { glyph: "==", ink: 16, paper: 179 }
pub const caretaker = Look { glyph: "@@", ink: 16, paper: 226 }
pub const fallen = Look { glyph: "><", ink: 231, paper: 160 }

pub fn trolley(facing: Direction) -> Look {
  Look { glyph: "C{facing.arrow}", ink: 231, paper: 127 }
}

// She's under the trolley, and takes on its color while she holds it.
pub fn at_trolley(facing: Direction, is_holding: Bool) -> Look {
  Look { ..if is_holding { trolley(facing) } else { caretaker }, glyph: "@{facing.arrow}" }
}

// The left half of a cell of rail, from the sides that the rail leaves it by.
table rail_joint(up: Bool, down: Bool, left: Bool, right: Bool) -> Str {
  true  | true  | true  | true  => "┼"
  true  | true  | true  | false => "┤"
  true  | true  | false | true  => "├"
  true  | false | true  | true  => "┴"
  false | true  | true  | true  => "┬"
  true  | false | true  | false => "╯"
  true  | false | false | true  => "╰"
  false | true  | true  | false => "╮"
  false | true  | false | true  => "╭"
  _     | _     | false | false => "│"
  false | false | _     | _     => "─"
}

// The rail takes the left half of a cell. The right half still says whether that will hold her.
pub fn Look.under_rail(self, leads: fn(Direction) -> Bool) -> Look {
  joint = rail_joint(leads(:up), leads(:down), leads(:left), leads(:right))
  if self == floor or self == filmed_floor {
    Look { ..self, glyph: joint + if leads(:right) { "─" } else { " " }, ink: rail_ink }
  } else if self == dark_display or self == filmed_display {
    Look { ..self, glyph: joint + if leads(:right) { "╌" } else { "." }, ink: rail_ink }
  } else {
    Look { ..self, glyph: joint + @glyph.last_bytes(1) }
  }
}

// As in real video feedback, the color drifts each time that a picture is copied again.
const generation_colors: [u8] = [51, 213, 157, 215, 147]

pub fn copy_of(image: Image, generation: Size) -> Look {
  glyph = match image {
    :bench => "::"
    :caretaker => "()"
  }

  Look { glyph, ink: 16, paper: generation_colors[generation % generation_colors.size] }
}

pub fn Look.style(self) -> Style {
  Style { color: :numbered(@ink), background: :numbered(@paper) }
}

pub fn Look.run(self) -> Run { Run { text: @glyph, style: @style() } }

// The kinds of writing around the board.
pub table Tone | ink: u8 | is_bold: Bool {
  plain        | 252     | false
  quiet        | 245     | false
  strong       | 231     | true
  good         | 120     | true
  bad          | 203     | true
}

pub fn Tone.style(self) -> Style {
  Style { color: :numbered(@ink), background: :numbered(backdrop), bold: @is_bold }
}

pub fn Tone.run(self, text: Str) -> Run { Run { text, style: @style() } }
