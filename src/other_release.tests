// Forges the progress that another release would have saved, in which a room was different.
import ./plan { Plan }
import ./progress { Progress }

// Only the first two rooms have a bench that this can resize.
pub type Difference = longer_bench | shorter_bench | lower_view | swivel | wide_lens

pub fn forge(edit saved: Progress, room: Size, difference: Difference) {
  plan = copy saved.rooms[room].plan
  saved.rooms[room].plan = match difference {
    :longer_bench => Plan {
      ..plan,
      drawing: plan.drawing.replace("aaaa.", "aaaaa").replace("aaaaa#", "aaaaaa"),
    }
    :shorter_bench => Plan {
      ..plan,
      drawing: plan.drawing.replace("aaaa.", "aaa..").replace("aaaaa#", "aaaa##"),
    }
    :lower_view => Plan { ..plan, shift: (plan.shift.0, plan.shift.1 + 1) }
    :swivel => Plan { ..plan, has_swivel: true }
    :wide_lens => Plan { ..plan, lens: :wide }
  }

  expect saved.rooms[room].plan != plan
}
