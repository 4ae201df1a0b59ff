// A player has only the screen. These tests type into the view, and after every key they compare
// what it shows with what the plain model says will happen.
import extra/term_ui as ui
import extra/tui { Frame }
import ./app { App }
import ./gallery { exhibits }
import ./helpers { escapes }
import ./model { Detour, Model, RoomNumber, detour_keys }
import ./preview { Outcome }
import ./view

type Player { app: App, session: ui.Session }

fn Player.new() -> Player { Player { app: App.new(), session: ui.Session.new((80, 24)) } }

fn Player.press(edit self, keys: Str) -> Frame {
  @session.send_keys(keys, uses_alt: false)
  @session.render((edit provider) => with ui.View = edit provider { view.show(edit @app) })
}

table word_for(outcome: Outcome) -> Str {
  :blocked => "blocked"
  :safe    => "safe"
  :falls   => "FALL"
  :escapes => "EXIT"
}

fn expect_forecast(screen: Frame, model: Model) {
  text = screen.text()
  shown =
    text.lines().filter(line => line.contains("  stay ")).map(line => line.words().list().join(" "))
  if model.outcome() is not :safe {
    expect shown.is_empty()
    return
  }

  moves = [("←", 'a'), ("↑", 'w'), ("↓", 's'), ("→", 'd'), ("stay", ' ')]
  expect shown
    == [moves.map(((label, key)) => "{label} {word_for(model.outcome_of(key))}").join(" ")]
}

fn expect_shows(screen: Frame, model: Model) { expect_forecast(screen, model) }

// She takes back each fall, so that the rest of the keys still do something.
fn watch(room: Size, keys: Str) {
  var player = Player.new(), model = Model(exhibits[room].plan)
  expect_shows(player.press("\r" + "n".repeat(room)), model)
  for key in keys.chars {
    next = model.after(key) else copy model
    expect_shows(player.press("{key}"), next)
    if next.outcome() is :falls { expect_shows(player.press("u"), model) } else { model = next }
  }
}

test "the screen is true on the way out of every room" {
  room = each(0..exhibits.size)
  watch(room, escapes[room])
}

test "the screen is true on any detour" (room: RoomNumber, from: u8, detour: Detour) {
  watch(room, detour_keys(room, from, detour))
}
