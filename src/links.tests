// The whole program, on a save that's a link.
import file_details
import io
import server/scenarios { main_host, wait }
import ./machine {
  at_home, end_with, everything_on_disk, expect_refusal, press, start_on, usual_file,
}

with scenarios

test "it won't start on a link into a missing folder, in the usual place or another" {
  at_home(() => {
    main_host().run_function(() => {
      io.make_folders("/home/ann/.local/state/floorscreen")
      file_details.make_symlink("usb/progress", "/home/ann/.local/state/floorscreen/progress")
      file_details.make_symlink("usb/progress", "link")
    })

    before = everything_on_disk()
    expect_refusal("--save link", "link", "its folder is missing")
    expect_refusal("", usual_file, "its folder is missing")
    expect everything_on_disk() == before
  })
}

test "a link into a folder that exists is saved through, and stays a link" {
  at_home(() => {
    main_host().run_function(() => {
      file_details.make_symlink("usb/progress", "link")
      io.make_folders("usb")
    })

    end_with(start_on("Turn 0,", "--save link"), "wq")
    expect main_host().run_function(() => file_details.link_target("link")) == "usb/progress".bytes
    _ = start_on("Turn 1,", "--save usb/progress")
  })
}

test "a chain of links is refused until its folder is there, and then shares that file's lock" {
  at_home(() => {
    main_host().run_function(() => {
      file_details.make_symlink("b", "a")
      file_details.make_symlink("usb/progress", "b")
    })

    before = everything_on_disk()
    expect_refusal("--save a", "a", "its folder is missing")
    expect everything_on_disk() == before

    main_host().run_function(() => io.make_folders("usb"))
    first = start_on("Turn 0,", "--save a")
    press(first, "w", "Turn 1,")
    wait(1s)
    expect_refusal("--save usb/progress", "usb/progress", "another running game is using it")
    end_with(first, "q")
    expect main_host().run_function(() => io.list_names("usb")) == ["progress", "progress.lock"]
  })
}
