// The player's progress in one room, with every earlier scene kept for undo.
import ./scene { Action, Scene }

// Something that she did, which an undo can take back.
pub type Step = act(Action) | restart

pub type Attempt {
  pub readonly opening: Frozen<Scene>,
  pub readonly now: Frozen<Scene>,
  past: List<Frozen<Scene>> = [],
  // What led on from each scene of the past. They're all that's needed to bring those scenes back.
  pub readonly steps: List<Step> = [],
  // The fewest turns that she has escaped in, which undo doesn't take away.
  pub readonly best: Int? = none,
}
  // Its steps lead from the opening, through each scene of its past, to the present.
  claim @steps.size == @past.size and identical(scene_at(@past, @now, 0), @opening)
  claim every i in 0..@steps.size {
    leads(@steps[i], @opening, scene_at(@past, @now, i), scene_at(@past, @now, i + 1))
  }
  claim every method { identical(@opening, old @opening) }
  // The best escape is never lost, and only changes to the turns of an escape that she's just made.
  claim every method { is_as_good(@best, old @best) }
  claim every method {
    @best == old @best or (@now.status() is :escaped and @best == @now.turn)
  }

spec fn scene_at(past: [Frozen<Scene>], now: Scene, i: Int) -> Scene {
  if 0 <= i < past.size { past[i] } else { now }
}

spec fn leads(step: Step, opening: Scene, from: Scene, to: Scene) -> Bool {
  match step {
    :act(action) => from.after(action) is some(next) and identical(next, to)
    :restart => from.turn != 0 and identical(to, opening)
  }
}

pub spec fn is_as_good(best: Int?, earlier: Int?) -> Bool {
  if earlier is some(to_match) { best is some(turns) and turns <= to_match } else { true }
}

pub fn Attempt.has_past(self) -> Bool { not @past.is_empty() }

// Its past is every scene of `earlier`, so it's just one undo away from that.
pub spec fn Attempt.follows(self, earlier: Attempt) -> Bool {
  identical(@past, earlier.past + [earlier.now])
}

pub fn Attempt.new(take opening: Scene) -> Attempt {
  claim identical(result.opening, opening) and identical(result.now, opening)
  claim result.best is none and result.past.is_empty()

  first = Frozen.of(opening)
  Attempt { opening: first, now: first }
}

// Takes the steps again. Returns none if one of them can't be taken.
pub fn Attempt.replayed(take opening: Scene, steps: [Step], best: Int?) -> Attempt? {
  claim if result is some(again) { identical(again.opening, opening) }

  // **Stopping and starting again changes nothing.**
  claim every was: Attempt {
    if identical(was.opening, opening) and was.steps == steps and was.best == best {
      result is some(again) and identical(again, was)
    }
  }

  var attempt = Attempt.new(opening)
  for at, step in steps {
    invariant every was: Attempt {
      if identical(was.opening, attempt.opening) and was.steps == steps {
        attempt.steps == steps[..at]
          and identical(attempt.past, was.past[..at])
          and identical(attempt.now, scene_at(was.past, was.now, at))
      }
    }

    match step {
      :act(action) => attempt.act(action)
      :restart => attempt.restart()
    }
  }

  if attempt.steps != steps { return none }
  Attempt { ..attempt, best }
}

pub fn Attempt.act(edit self, action: Action) {
  // The game follows the rules that the preview does, and a move that's refused changes nothing.
  claim if (old @now).after(action) is some(next) {
    identical(@now, next) and identical(@past, old @past + [old @now])
  } else {
    identical(self, old self)
  }

  // Every escape counts, and nothing else does.
  claim if (old @now).after(action) is some(next) and next.status() is :escaped {
    is_as_good(@best, next.turn)
  } else {
    @best == old @best
  }

  next = @now.after(action) else return
  if next.status() is :escaped { @best = min(next.turn, @best else next.turn) }
  @past.push(replace(edit @now, Frozen.of(next)))
  @steps.push(:act(action))
}

// A restart can be undone like a move.
pub fn Attempt.restart(edit self) {
  claim @best == old @best
  claim if old @now.turn == 0 {
    identical(self, old self)
  } else {
    identical(@now, @opening) and identical(@past, old @past + [old @now])
  }

  if @now.turn == 0 { return }
  @past.push(replace(edit @now, @opening))
  @steps.push(:restart)
}

pub fn Attempt.undo(edit self) {
  // **No mistake is final.**
  claim @best == old @best
  claim if (old @past).is_empty() {
    identical(self, old self)
  } else {
    identical(@past + [@now], old @past)
  }

  @now = @past.pop() else return
  _ = @steps.pop()
}
