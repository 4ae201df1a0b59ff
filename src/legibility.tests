// Whether the screen can be read, however few colors the terminal has.
import colors { ColorSupport }
import extra/tui { Color, Frame, Style }
import ./gallery { exhibits }
import ./helpers { escapes }
import ./model { Detour, RoomNumber, detour_keys }
import ./player { Player, cells_of }
import ./screen { Board }

// The screen as it comes out on a terminal that has only these colors.
fn on_terminal(screen: Frame, palette: ColorSupport) -> Frame {
  var display = tui.Display.new(tui.Modes { palette }), terminal = tui.Pane.new(80, 24, 0)
  _ = terminal.push(display.draw(screen))
  terminal.frame(0)
}

// The one color that fills a cell, if the eye can make out no shape in it.
fn solid_color(char: Char, style: Style) -> Color? {
  color: Color = if style.color is :usual { :white } else { style.color }
  background: Color = if style.background is :usual { :black } else { style.background }
  (ink, paper) = if style.reverse { (background, color) } else { (color, background) }
  if char == '█' { ink } else if char == ' ' or ink == paper { paper } else { none }
}

// Every character has to show against its background, and no wall may look like an empty space.
pub fn expect_legible(screen: Frame) {
  for palette in [ColorSupport.no_color, :ansi16, :ansi256, :true_color] {
    var walls = List<Color>(), spaces = List<Color>()
    for runs in on_terminal(screen, palette).runs() {
      for (char, style) in cells_of(runs) {
        color = solid_color(char, style) else continue
        expect (palette, char) is (_, '█' | ' ')
        if char == '█' { walls.push_unique(color) } else { spaces.push_unique(color) }
      }
    }

    expect (palette, walls.filter(color => spaces.has(color))) == (palette, [])
  }
}

test "in 16 colors, a wall isn't the color of the floor" {
  var player = Player.new()
  room = Board.under(on_terminal(player.press("\r"), :ansi16), "NOW")
  (wall, floor) = (room.rows[1][room.left], room.rows[1][room.left + 2])
  expect wall.0 == '█' and floor.0 == ' '
  expect wall.1.color != floor.1.background
}

test "the help and the way out of every room can be read on any terminal" {
  var player = Player.new()
  room = each(0..exhibits.size)
  expect_legible(player.press(""))
  expect_legible(player.press("\r" + "n".repeat(room) + "h"))
  for key in escapes[room].chars { expect_legible(player.press("{key}")) }
}

test "the question can be read on any terminal" {
  var player = Player.new()
  expect_legible(player.press(each("\rwq", "\rw?q")))
}

test "any detour can be read on any terminal" (room: RoomNumber, from: u8, detour: Detour) {
  var player = Player.new()
  expect_legible(player.press("\r" + "n".repeat(room) + detour_keys(room, from, detour)))
}
