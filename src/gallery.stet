// The rooms of the gallery. plan.stet says what the marks in a drawing mean.
import ./plan { Plan }

pub data Exhibit {
  title: Text,
  // The turns that the shortest known escape takes.
  par: Int,
  // Each of these has room for two lines.
  placard: Text,
  hint: Text,
  plan: Plan,
}

pub const exhibits: List<Exhibit> = [
  closed_circuit,
  tracking_shot,
  dutch_angle,
  marching_bridge,
  descending_a_staircase,
  self_portrait,
  pinwheel,
  freeze_frame,
  follow_spot,
  spiral_staircase,
]

const closed_circuit = Exhibit {
  title: "Closed Circuit",
  par: 16,
  placard: """
    Whatever is in the camera's dotted view appears on the display one turn
    later, solid enough to stand on. The dark display won't hold you.
    """,
  hint: """
    Walk into the bench to push it. It has to be wholly in the view for its copy
    to reach across.
    """,
  plan: Plan {
    shift: (-7, 0),
    drawing: """
      #################
      #.......C########
      #........~~~~...#
      #........~~~~...E
      #........~~~~...#
      #.aaaa...########
      #........########
      #.....@..########
      #################
      """,
  },
}

const tracking_shot = Exhibit {
  title: "Tracking Shot",
  par: 26,
  placard: """
    This bench is built into the wall, but the camera runs on a rail. Stand
    under its trolley, press g, and drag it.
    """,
  hint: """
    Drag until the copy lines up with the two doorways. Press g again to let go,
    or you'll drag it too far on your way out.
    """,
  plan: Plan {
    shift: (-10, 0),
    drawing: """
      ####################
      #####aaaaa##########
      ############~~~~~###
      #..........#~~~~~###
      #....+++....~~~~~..E
      #....+.....#~~~~~###
      #..+++.....#~~~~~###
      #..C....@..#########
      ####################
      """,
  },
}

const dutch_angle = Exhibit {
  title: "Dutch Angle",
  par: 24,
  placard: """
    The bench lies the wrong way, but this camera swivels. Stand under its
    trolley and press t.
    """,
  hint: """
    Once the view has turned, its columns come out as rows. Push the bench into
    the column that lines up with the doorways.
    """,
  plan: Plan {
    shift: (-8, 0),
    has_swivel: true,
    drawing: """
      ###################
      #.........#########
      #..a......#~~~~~###
      #..a......#~~~~~###
      #..a......#~~~~~###
      #..a.......~~~~~..E
      #..a....C.#~~~~~###
      #....@....#########
      ###################
      """,
  },
}

const marching_bridge = Exhibit {
  title: "Marching Bridge",
  par: 27,
  placard: """
    Here the view overlaps the display, so the camera films its own copies, and
    then its copies of those.
    """,
  hint: """
    Each copy lands three cells on. Put the bench against the display's edge, in
    the exit's row, and step on from the pier.
    """,
  plan: Plan {
    shift: (-3, 0),
    drawing: """
      ######################
      #C......##############
      #.......~~~~~~~~~~~~##
      #.aaa...~~~~~~~~~~~~##
      #........~~~~~~~~~~~##
      #.@.....~~~~~~~~~~~~.E
      #.......~~~~~~~~~~~~##
      #.......##############
      ######################
      """,
  },
}

const descending_a_staircase = Exhibit {
  title: "Descending a Staircase",
  par: 36,
  placard: """
    A view that's off at a slant repeats things at a slant. Two cells of bench
    can go a long way.
    """,
  hint: """
    Drag the trolley to the far corner of its rail. Then put the bench just
    above the display's top left corner, half overhanging it.
    """,
  plan: Plan {
    shift: (-3, -2),
    drawing: """
      ###################
      #.........#########
      #.@..aa...#########
      #.........#########
      #......~~~~~~~~~###
      #......~~~~~~~~~###
      #.C++..~~~~~~~~~###
      #.+++..~~~~~~~~~###
      #......~~~~~~~~~###
      #######~~~~~~~~~###
      #######~~~~~~~~~###
      ##############.####
      ##############E####
      """,
  },
}

const self_portrait = Exhibit {
  title: "Self-Portrait",
  par: 23,
  placard: """
    There's no bench in this room. But the camera sees everything that stands on
    the floor.
    """,
  hint: """
    Set the view one cell to the left of the display. Cross in the exit's row.
    Your own copy will always be one step ahead of you, so don't stop.
    """,
  plan: Plan {
    shift: (-3, 2),
    drawing: """
      ##################
      #......###########
      #.+++..~~~~~~~~~##
      #.+.+..~~~#~~~~~##
      #.C.+..~~~~~~#~~##
      #...+..~~~~~~~~~.E
      #.@....~~~~#~~~~##
      #......###########
      ##################
      """,
  },
}

const pinwheel = Exhibit {
  title: "Pinwheel",
  par: 34,
  placard: """
    A turned view that overlaps the display turns each copy again. The door is
    on the far side of the pillar.
    """,
  hint: """
    Drag the trolley to the end of its rail and turn the view once, clockwise.
    Then push the bench home, and follow its copies round.
    """,
  plan: Plan {
    shift: (-3, 0),
    has_swivel: true,
    drawing: """
      ################
      #.........######
      #.@....a..######
      #.....#a~~~~~~~#
      #.C...#a~~~~~~~#
      #.+++.#a~###~~~#
      #.....#a~#E#~~~#
      #######a~#.#~~~#
      #######a~#.#~~~#
      #######.~~~~~~~#
      ################
      """,
  },
}

const freeze_frame = Exhibit {
  title: "Freeze Frame",
  par: 25,
  placard: """
    A copy fades once its source is gone. But what if its source is itself?
    """,
  hint: """
    At the end of the rail the view sits exactly on the display, and the picture
    holds still. On the way there, wait a turn one cell before the rail's end.
    """,
  plan: Plan {
    shift: (0, -3),
    drawing: """
      #################
      #######aaaaaaa###
      #################
      #.....###########
      #.C...#~~~~~~~###
      #.+...#~~~~~~~###
      #.+...#~~~~~~~###
      #.+...#~~~~~~~###
      #......~~~~~~~..E
      #.@...#~~~~~~~###
      #################
      """,
  },
}

const follow_spot = Exhibit {
  title: "Follow Spot",
  par: 45,
  placard: """
    This rail runs out over the display, so the view can travel with you. If
    only the picture would travel the same way.
    """,
  hint: """
    Turn the view upside down. Then, with the big bench in the right place, its
    copy follows you like a pool of light.
    """,
  plan: Plan {
    shift: (-14, 1),
    has_swivel: true,
    drawing: """
      #######################
      #...........#~~~~~~~~~#
      #...........#~~~====~~#
      #..........C+==~=~~=~~#
      #...........#~=~=~~===E
      #..aaa......#~=~=~~~~~#
      #..aaa......#~===~~~~~#
      #..aaa...@..#~~~~~~~~~#
      #...........###########
      #######################
      """,
  },
}

const spiral_staircase = Exhibit {
  title: "Spiral Staircase",
  par: 58,
  placard: """
    The last camera has a wide lens. It films every second cell, so each copy is
    half as long as the one before.
    """,
  hint: """
    Push the bench so it lies along the top wall, one cell from the left wall.
    Park the trolley on the rail's spur, and turn it to face left.
    """,
  plan: Plan {
    shift: (-8, 0),
    has_swivel: true,
    lens: :wide,
    drawing: """
      ##########################
      #........................#
      #..aaaaaaaaaaaaaaaaaaaaa.#
      #............#~~~~~~~~~~.#
      #............#~~~~~~~~~~##
      #....@.......#~~~~~~~~~~##
      #............#~~~~~~~~~~##
      #...C+++.....#~~~~~~~~~~##
      #.....+......#~~~~~~~~~~##
      #............#~~~~##~~~~##
      #............#~~~~E#~~~~##
      ##############~~~###~~~~##
      ##############~~~~~~~~~~##
      ##############~~~~~~~~~~##
      ##########################
      """,
  },
}
