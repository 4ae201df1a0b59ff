// Compares the screen with a plain model of a whole evening in the gallery, with its undos, redos,
// marks, hints and changes of room. It calls none of the game's rules.
import extra/tui { Frame }
import ./gallery { exhibits }
import ./helpers { escapes }
import ./model { Model, RoomNumber }
import ./player { Player, cells_of, redos_offered }
import ./screen { expect_shows }

// Each room has its scenes so far, with the present one last, the scenes that were undone, with the
// latest undo last, and the turns that each escape took.
pub type Evening {
  histories: List<List<Model>>,
  undone: List<List<Model>>,
  escapes: List<List<Int>>,
  room: Size = 0,
  shows_help: Bool = true,
  shows_hint: Bool = false,
}

pub fn Evening.new() -> Evening {
  Evening {
    histories: exhibits.map(exhibit => List.filled(1, Model(exhibit.plan))),
    undone: List.filled(exhibits.size, List<Model>()),
    escapes: List.filled(exhibits.size, List<Int>()),
  }
}

fn Evening.now(self) -> read Model { @histories[@room][@histories[@room].size - 1] }

pub fn Evening.press(edit self, key: Char) {
  if @shows_help {
    @shows_help = key is not '?' | '\r' | ' '
    return
  }

  (now, was_in) = (copy @now(), @room)
  match key {
    '?' => @shows_help = true
    'h' => @shows_hint = not @shows_hint
    'n' => @room = (@room + 1) % 10
    'p' => @room = (@room + 9) % 10
    'u' => if @histories[@room].size > 1 {
      _ = @histories[@room].pop()
      @undone[@room].push(now)
    }
    'i' => if @undone[@room].pop() is some(scene) { @histories[@room].push(scene) }
    'r' => if now.turns_taken > 0 {
      @histories[@room].push(Model(exhibits[@room].plan))
      @undone[@room].clear()
    }
    '\r' => if now.outcome() is :escapes {
      ahead = List.filled_by(10, count => (was_in + count) % 10)
      @room = ahead.first_where(room => @escapes[room].is_empty()) else was_in
    }
    else => if now.after(key) is some(next) {
      if next.outcome() is :escapes { @escapes[@room].push(next.turns_taken) }
      @histories[@room].push(next)
      @undone[@room].clear()
    }
  }

  if @room != was_in { @shows_hint = false }
}

fn Evening.marks(self) -> List<Text> {
  List.filled_by(10, room => {
    is_in_par = @escapes[room].any(turns => turns <= exhibits[room].par)
    if is_in_par { "★" } else if @escapes[room].is_empty() { "·" } else { "✓" }
  })
}

pub fn Evening.has_something_to_lose(self) -> Bool {
  @marks().any(mark => mark != "·")
    or @histories.any(history => history.size > 1)
    or @undone.any(scenes => not scenes.is_empty())
}

fn Evening.message(self) -> Text {
  exhibit = exhibits[@room]
  match @now().outcome() {
    :falls => "you drop through it"
    :escapes if not @marks().has("·") =>
      "{@marks().count(mark => mark == "★")} of its 10 rooms were in par."
    :escapes => "You're out, in {@now().turns_taken} turns."
    :safe | :blocked => (if @shows_hint { exhibit.hint } else { exhibit.placard }).lines()[0]
  }
}

fn expect_evening(screen: Frame, evening: Evening) {
  text = screen.text()
  expect text.contains("Press Enter to play.") == evening.shows_help
  if evening.shows_help { return }

  (exhibit, now) = (exhibits[evening.room], evening.now())
  marks = evening.marks().join(" ")
  best = if evening.escapes[evening.room].min() is some(turns) { ", best {turns}" } else { "" }
  counts = "Turn {now.turns_taken}, par {exhibit.par}{best}"
  expect text.lines()[0].words().list().join(" ")
    == "{evening.room + 1}. {exhibit.title} {marks} {counts}"
  expect text.contains(evening.message())

  redos = evening.undone[evening.room].size
  expect redos_offered(screen) == if redos == 0 { none } else { redos }

  // Her own room's mark is the highlighted one.
  title = cells_of(screen.runs()[0]).filter(cell => cell.0 is '·' | '✓' | '★')
  expect title.map(cell => cell.1.reverse) == List.filled_by(10, room => room == evening.room)
  expect_shows(screen, now)
}

// The screen is read at the end of each burst of keys.
fn spend_evening(bursts: [Text]) {
  var player = Player.new(), evening = Evening.new()
  for keys in bursts {
    for key in keys.chars { evening.press(key) }
    expect_evening(player.press(keys), evening)
  }
}

const evening_keys = "uuuiirrnp\r\rh?wasd gtT"

pub type Visit = press(u8) | escape_in_par | escape_late | go_back(u8) | go_forward(u8)
pub type Visits = List<Visit> where it.size <= 16

pub fn bursts_for(room: RoomNumber, visits: Visits) -> List<Text> {
  var bursts: List<Text> = ["\r" + "n".repeat(room)], evening = Evening.new()
  for visit in visits {
    for key in bursts[bursts.size - 1].chars { evening.press(key) }
    bursts.push(match visit {
      :press(number) => "{Char(evening_keys[Int(number) % evening_keys.size])}"
      :escape_in_par => "r{escapes[evening.room]}"
      :escape_late => "r {escapes[evening.room]}"
      :go_back(times) => "u".repeat(Int(times) % 20)
      :go_forward(times) => "i".repeat(Int(times) % 20)
    })
  }

  bursts
}

test "undo, redo, restarts, other rooms and the help lose nothing, in any order" (
  room: RoomNumber,
  visits: Visits,
) {
  set_time_limit(120s)
  spend_evening(bursts_for(room, visits))
}

test "a tick becomes a star, and a star outlasts undo, a restart and a slower escape" {
  way = escapes[0]
  spend_evening(["\r", " {way}", "u", "r", way, "u", "r", " {way}", "\r", "p", "uuu", "?", "?"])
}

test "the gallery ends only once every room has been escaped, whichever is left to last" {
  last = each(0, 4, 9)
  var bursts: List<Text> = ["\r"]
  for room, way in escapes {
    bursts.push(if room == last { "n" } else { "{way}n" })
  }

  spend_evening(bursts + ["n".repeat((last + 1) % 10), "\r", " {escapes[last]}", "\r", "u", "n"])
}

test "Enter skips a room that she has escaped from, even if she has restarted it since" {
  spend_evening(["\rn", escapes[1], "r", "p", escapes[0], "\r"])
}
