// The player's progress in one room, with its scenes kept for undo and redo.
import ./scene { Action, Scene }

// Something that she did, which an undo can take back.
pub type Step = act(Action) | restart

pub type Attempt {
  pub readonly opening: Frozen<Scene>,
  pub readonly now: Frozen<Scene>,
  // Her past, then the present, and then the scenes that she has undone.
  scenes: List<Frozen<Scene>>,
  // What led from each scene to the next. They're all that's needed to bring those scenes back.
  pub readonly steps: List<Step> = [],
  // How many of the last steps she has undone, and so could redo.
  pub readonly undone: Size = 0,
  // The fewest turns that she has escaped in, which undo doesn't take away.
  pub readonly best: Int? = none,
}
  // Its steps lead from the opening through each of its scenes, one of which is the present.
  claim @scenes.size == @steps.size + 1 and identical(@scenes[0], @opening)
  claim @undone <= @steps.size and identical(@scenes[@steps.size - @undone], @now)
  claim every i in 0..@steps.size { leads(@steps[i], @opening, @scenes[i], @scenes[i + 1]) }
  claim every method { identical(@opening, old @opening) }
  // **Redo invents nothing.** A scene joins the others only as her present.
  claim every method {
    every i in 0..@scenes.size {
      identical(@scenes[i], @now)
        or (i < (old @scenes).size and identical(@scenes[i], (old @scenes)[i]))
    }
  }
  // The best escape is never lost, and only changes to the turns of an escape that she's just made.
  claim every method { is_as_good(@best, old @best) }
  claim every method {
    @best == old @best or (@now.status() is :escaped and @best == @now.turn)
  }

spec fn leads(step: Step, opening: Scene, from: Scene, to: Scene) -> Bool {
  match step {
    :act(action) => from.after(action) is some(next) and identical(next, to)
    :restart => from.turn != 0 and identical(to, opening)
  }
}

pub spec fn is_as_good(best: Int?, earlier: Int?) -> Bool {
  if earlier is some(to_match) { best is some(turns) and turns <= to_match } else { true }
}

// The steps that she has taken and not undone.
fn Attempt.done(self) -> Size { @steps.size - @undone }

spec fn Attempt.past(self) -> [Frozen<Scene>] { @scenes[..@done()] }

pub fn Attempt.has_past(self) -> Bool { @done() > 0 }

// Its past is every scene of `earlier`, so it's just one undo away from that.
pub spec fn Attempt.follows(self, earlier: Attempt) -> Bool {
  identical(@past(), earlier.past() + [earlier.now])
}

// It has the same scenes, steps and best, and differs at most in which scene is the present.
pub spec fn Attempt.has_history_of(self, other: Attempt) -> Bool {
  identical(@scenes, other.scenes) and @steps == other.steps and @best == other.best
}

pub fn Attempt.new(take opening: Scene) -> Attempt {
  claim identical(result.opening, opening) and identical(result.now, opening)
  claim result.best is none and result.steps.is_empty()

  first = Frozen.of(opening)
  Attempt { opening: first, now: first, scenes: [first] }
}

// Takes the steps again, and undoes the last `undone` of them. Returns none if that can't be done.
pub fn Attempt.replayed(take opening: Scene, steps: [Step], undone: Size, best: Int?) -> Attempt? {
  claim if result is some(again) { identical(again.opening, opening) }

  // **Stopping and starting again changes nothing.**
  claim every was: Attempt {
    if identical(was.opening, opening)
        and was.steps == steps
        and was.undone == undone
        and was.best == best {
      result is some(again) and identical(again, was)
    }
  }

  var attempt = Attempt.new(opening)
  for at, step in steps {
    invariant every was: Attempt {
      if identical(was.opening, attempt.opening) and was.steps == steps {
        attempt.steps == steps[..at]
          and attempt.undone == 0
          and identical(attempt.scenes, was.scenes[..at + 1])
      }
    }

    match step {
      :act(action) => attempt.act(action)
      :restart => attempt.restart()
    }
  }

  if attempt.steps != steps or undone > steps.size { return none }
  attempt.set_undone(undone)
  Attempt { ..attempt, best }
}

pub fn Attempt.act(edit self, action: Action) {
  // The game follows the rules that the preview does, and a move that's refused changes nothing.
  claim if (old @now).after(action) is some(next) {
    identical(@now, next) and @follows(old self) and @undone == 0
  } else {
    identical(self, old self)
  }

  // Every escape counts, and nothing else does.
  claim if (old @now).after(action) is some(next) and next.status() is :escaped {
    is_as_good(@best, next.turn)
  } else {
    @best == old @best
  }

  next = @now.after(action) else return
  @add_step(:act(action), Frozen.of(next))
  if @now.status() is :escaped { @best = min(@now.turn, @best else @now.turn) }
}

// A restart can be undone like a move.
pub fn Attempt.restart(edit self) {
  claim @best == old @best
  claim if old @now.turn == 0 {
    identical(self, old self)
  } else {
    identical(@now, @opening) and @follows(old self) and @undone == 0
  }

  if @now.turn == 0 { return }
  @add_step(:restart, @opening)
}

// A new step ends what could be redone.
fn Attempt.add_step(edit self, step: Step, take next: Frozen<Scene>) {
  proved require leads(step, @opening, @now, next)

  done = @done()
  @steps.truncate(done)
  @scenes.truncate(done + 1)
  @steps.push(step)
  @scenes.push(next)
  (@now, @undone) = (next, 0)
}

pub fn Attempt.undo(edit self) {
  // **No mistake is final.**
  claim @has_history_of(old self)
  claim if (old self).has_past() {
    (old self).follows(self) and @undone == old @undone + 1
  } else {
    identical(self, old self)
  }

  if @has_past() { @set_undone(@undone + 1) }
}

pub fn Attempt.redo(edit self) {
  // **Redo invents nothing,** and can be undone like a move.
  claim @has_history_of(old self)
  claim if old @undone > 0 {
    @follows(old self) and @undone == old @undone - 1
  } else {
    identical(self, old self)
  }

  if @undone > 0 { @set_undone(@undone - 1) }
}

fn Attempt.set_undone(edit self, undone: Size) {
  require undone <= @steps.size

  (@now, @undone) = (@scenes[@steps.size - undone], undone)
}

// The game never calls this. It's here for its claim.
pub fn undone_and_redone(before: Attempt, times: Size) -> Attempt {
  require times <= before.done()

  // **Redo takes back undo.**
  claim identical(result, before)

  var attempt = copy before
  for count in 0..times {
    invariant attempt.has_history_of(before) and attempt.undone == before.undone + count

    attempt.undo()
  }

  for count in 0..times {
    invariant attempt.has_history_of(before) and attempt.undone == before.undone + times - count

    attempt.redo()
  }

  attempt
}
