// Plays the game beside a plain model, which works on the characters of a room's drawing and calls
// none of the game's rules.
import ./attempt { Attempt }
import ./gallery { exhibits }
import ./grid { Point }
import ./helpers { action_of, escapes }
import ./plan { Plan }
import ./preview { Outcome }
import ./scene { Scene }

pub type Cell = (Int, Int)

// The mark is = for a bench and @ for her. `hops` counts the cells of the display that it came
// through.
pub data Lit { mark: u8, hops: Size = 0 }

pub data Model {
  marks: Map<Cell, u8>,
  benches: Map<Cell, u8>,
  her: Cell,
  trolley: Cell,
  is_holding: Bool = false,
  // Each display cell's source, which is moved and turned as a whole.
  sources: Map<Cell, Cell>,
  aim: Cell,
  clockwise_turns: Int = 0,
  picture: Map<Cell, Lit> = Map(),
  has_swivel: Bool,
  turns_taken: Int = 0,
}

fn cells_marked(marks: Map<Cell, u8>, wanted: Str) -> List<Cell> {
  marks.keys().filter(cell => marks.get(cell) is some(mark) and wanted.has(mark))
}

fn midway(values: [Int]) -> Int { (values.sorted()[0] + values.sorted()[values.size - 1]) / 2 }

pub fn Model.new(plan: Plan) -> Model {
  var marks = Map<Cell, u8>()
  for y, row in plan.drawing.lines() {
    for x, mark in row.bytes { marks[(x, y)] = mark }
  }

  display = cells_marked(marks, "~=")
  (x, y) = (midway(display.map(cell => cell.0)), midway(display.map(cell => cell.1)))
  aim = (x + plan.shift.0, y + plan.shift.1)
  scale = if plan.lens is :wide { 2 } else { 1 }
  var benches = copy marks
  benches.retain((_, mark) => "abc".has(mark))
  Model {
    benches,
    her: cells_marked(marks, "@")[0],
    trolley: cells_marked(marks, "C")[0],
    sources: Map.of(
      display,
      cell => (cell, (aim.0 + scale * (cell.0 - x), aim.1 + scale * (cell.1 - y))),
    ),
    aim,
    has_swivel: plan.has_swivel,
    marks,
  }
}

pub fn Model.is_on(self, cell: Cell, wanted: Str) -> Bool { wanted.has(@marks.get(cell) else '#') }

pub fn Model.outcome(self) -> Outcome {
  if @is_on(@her, "E") { return :escapes }
  if @is_on(@her, "~=") and not @picture.has(@her) { :falls } else { :safe }
}

pub fn Model.next_picture(self) -> Map<Cell, Lit> {
  var picture = Map<Cell, Lit>()
  for cell, source in @sources {
    if source == @her {
      picture[cell] = Lit { mark: '@' }
    } else if @benches.has(source) {
      picture[cell] = Lit { mark: '=' }
    } else if @picture.get(source) is some(lit) {
      picture[cell] = Lit { ..lit, hops: lit.hops + 1 }
    }
  }

  picture
}

pub fn Model.after(self, key: Char) -> Model? {
  if @outcome() is not :safe { return none }

  var next = Model { ..self, picture: @next_picture(), turns_taken: @turns_taken + 1 }
  is_allowed = match key {
    'w' => next.walk(0, -1)
    'a' => next.walk(-1, 0)
    's' => next.walk(0, 1)
    'd' => next.walk(1, 0)
    't' => next.turn()
    'T' => next.turn() and next.turn() and next.turn()
    'g' => {
      next.is_holding = not @is_holding
      @her == @trolley and not cells_marked(@marks, "+=").is_empty()
    }
    else => true
  }

  if is_allowed { next } else { none }
}

pub fn Model.outcome_of(self, key: Char) -> Outcome {
  next = @after(key) else return :blocked
  next.outcome()
}

fn Model.turn(edit self) -> Bool {
  @clockwise_turns += 1
  (x, y) = @aim
  @sources =
    Map.of_pairs(@sources.map((cell, source) => (cell, (x - (source.1 - y), y + (source.0 - x)))))
  @has_swivel and @her == @trolley
}

fn Model.walk(edit self, dx: Int, dy: Int) -> Bool {
  @her = (@her.0 + dx, @her.1 + dy)
  @is_holding = @is_holding and @is_on(@her, "C+=")
  if @is_holding {
    @trolley = @her
    @aim = (@aim.0 + dx, @aim.1 + dy)
    @sources = Map.of_pairs(@sources.map((cell, source) => (cell, (source.0 + dx, source.1 + dy))))
  }

  (pushed, count) = (@benches.get(@her), @benches.size)
  @benches = Map.of_pairs(@benches.map((cell, letter) => {
    if pushed == letter { ((cell.0 + dx, cell.1 + dy), letter) } else { (cell, letter) }
  }))

  not @is_on(@her, "#")
    and @benches.size == count
    and @benches.all((cell, _) => not @is_on(cell, "#~=E"))
}

fn expect_alike(scene: Scene, model: Model) {
  expect (scene.caretaker.x, scene.caretaker.y) == model.her
  expect (scene.camera.trolley.x, scene.camera.trolley.y) == model.trolley
  expect scene.is_holding == model.is_holding and scene.turn == model.turns_taken
  for (x, y), _ in model.marks {
    expect scene.benches.any(bench => bench.has(Point { x, y })) == model.benches.has((x, y))
    shown: u8? = match scene.picture.get(Point { x, y })?.image {
      some(:bench) => '='
      some(:caretaker) => '@'
      none => none
    }

    expect shown == model.picture.get((x, y))?.mark
    expect scene.picture.get(Point { x, y })?.generation == model.picture.get((x, y))?.hops
  }
}

pub type RoomNumber = Int where 0 <= it < 10
type KeyNumber = Int where 0 <= it < 8
pub type Detour = List<KeyNumber> where it.size <= 40

// Random keys seldom reach the display, so they begin from somewhere along the way out.
pub fn detour_keys(room: RoomNumber, from: u8, detour: Detour) -> Text {
  var keys = copy escapes[room].first_bytes(Int(from) % escapes[room].size)
  for number in detour { keys.push("wasd gtT"[number]) }
  keys
}

fn play_both(room: Size, keys: Str) {
  var attempt = Attempt.new(exhibits[room].plan.opening_scene()), model = Model(exhibits[room].plan)
  for key in keys.chars {
    next = model.after(key)
    expected = model.outcome_of(key)
    expect preview.outcome_of(attempt.now, action_of(key)) == expected

    attempt.act(action_of(key))
    if next is some(moved) {
      expect_alike(attempt.now, moved)
      if expected is :falls { attempt.undo() } else { model = moved }
    }

    expect_alike(attempt.now, model)
  }
}

test "the model agrees on the way out of every room" {
  room = each(0..exhibits.size)
  play_both(room, escapes[room])
}

test "the model agrees on any detour" (room: RoomNumber, from: u8, detour: Detour) {
  expect exhibits.size == 10
  play_both(room, detour_keys(room, from, detour))
}
