// The title page's life. The game opens on it, and it greets her if there's a save. While it names
// a room that has changed, nothing is saved. Once she has put it away it never comes back, and `?`
// brings up the help, which is the same page with no greeting. help.stet draws both.
part of app

pub type Showing = title(Greeting) | help | room

// What the title page says of a saved game. A new game has nothing to say.
pub data Greeting { has_progress: Bool = false, changed_rooms: List<Size> = [] }

// The greeting for a game that has just been resumed from `saved`.
fn App.greeting(self, saved: Progress) -> Greeting {
  claim result.changed_rooms.is_empty()
    == every room in 0..exhibits.size { saved.has(exhibits[room].plan) }

  var changed_rooms = List<Size>()
  for room, exhibit in exhibits {
    if saved.room_with(exhibit.plan) is none { changed_rooms.push(room) }
  }

  Greeting { has_progress: @room != 0 or @has_something_to_lose(), changed_rooms }
}

// The rooms that start afresh, until she's past the title page that says so.
pub fn App.untold_changes(self) -> [Size] {
  if @showing is :title(greeting) { greeting.changed_rooms } else { [] }
}

// While it has, `autosave.request` leaves the save as it is, with those rooms' old progress and all
// the rest of hers. So `q` has nothing to save or to ask about.
pub fn App.has_untold_changes(self) -> Bool { not @untold_changes().is_empty() }

// Puts away the title page or the help. She then counts as told of any changed room, so the next
// save drops its old progress for good. Call this only for a key that she pressed on that page.
pub fn App.accept_changes_and_play(edit self) { @showing = :room }

// The greeting mustn't be lost this way, so the title page stays if it's up.
pub fn App.open_help(edit self) {
  if @showing is :room { @showing = :help }
}
