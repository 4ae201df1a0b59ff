#!/usr/bin/env python3
"""Builds two later releases of the game, and opens this release's save in each.

Run it from the project's top. It works in a temporary folder.
"""
import fcntl, os, pathlib, pty, select, shutil, signal, struct, subprocess, tempfile, termios


def build(folder, old="", new=""):
    """Builds the game with one change to its gallery, and returns the program."""
    shutil.copytree("src", f"{folder}/src")
    shutil.copytree("saved", f"{folder}/saved")
    shutil.copy("package.stet", folder)
    with open("src/gallery.stet") as file:
        gallery = file.read()
    assert old in gallery
    with open(f"{folder}/src/gallery.stet", "w") as file:
        file.write(gallery.replace(old, new, 1))
    subprocess.run(["stet", "build"], cwd=folder, check=True)
    return f"{folder}/tmp/main"


def play(program, save, steps, rows=24, by_signal=None):
    """Types each step's keys and waits for its text, and then quits. Returns all the output."""
    pid, terminal = pty.fork()
    if pid == 0:
        fcntl.ioctl(0, termios.TIOCSWINSZ, struct.pack("HHHH", rows, 80, 0, 0))
        os.execve(program, [program, "--save", save], {"TERM": "xterm", "LANG": "C.UTF-8"})
    output = b""
    for keys, text in steps:
        os.write(terminal, keys.encode())
        start = len(output)
        while text.encode() not in output[start:]:
            assert select.select([terminal], [], [], 10)[0], f"it didn't show {text}"
            output += os.read(terminal, 65536)
    if by_signal:
        os.kill(pid, by_signal)
    else:
        os.write(terminal, b"q")
    assert os.waitpid(pid, 0)[1] == (by_signal or 0)
    os.close(terminal)
    return output.decode(errors="replace")


with tempfile.TemporaryDirectory() as top:
    first, second, third = f"{top}/first", f"{top}/second", f"{top}/third"
    now, bench = build(f"{top}/now"), build(f"{top}/bench", "#aaaaa#", "#aaaa##")
    play(now, first, [
        ("", "Press Enter"),
        ("\rwawwdwdddddddddd\raaaaagwdd", "Turn 9, par 26"),
    ])
    shutil.copy(first, second)

    shown = play(bench, first, [
        ("", "Room 2 starts afresh"),
        ("\r", "Turn 0, par 26"),
        ("up", "Turn 16, par 16, best 16"),
        ("u" * 16, "Turn 0, par 16, best 16"),
        ("n", "Turn 0, par 26"),
    ])
    assert "★" in shown and "✓" not in shown

    shown = play(build(f"{top}/par", "par: 16,", "par: 15,"), second, [
        ("", "carry on in room 2"),
        ("\r", "Turn 9, par 26"),
        ("p", "Turn 16, par 15, best 16"),
    ])
    assert "✓" in shown and "★" not in shown and "afresh" not in shown

    # The other release keeps her moves until she's past the title page that says they'll go.
    play(bench, third, [("", "Press Enter"), ("\rnaaaaagw", "Turn 7, par 26")])
    saved, told = pathlib.Path(third).read_bytes(), ("", "Room 2 starts afresh")
    for step, rows, by_signal in [
        (("", "enlarge"), 23, None),
        (told, 24, None),
        (told, 24, signal.SIGTERM),
    ]:
        play(now, third, [step], rows, by_signal)
        assert pathlib.Path(third).read_bytes() == saved
    play(bench, third, [("", "carry on in room 2"), ("\r", "Turn 7, par 26")])
    play(now, third, [told, ("\r", "Turn 0, par 26")])
    assert "afresh" not in play(now, third, [("", "Press Enter"), ("\r", "Turn 0, par 26")])
    print("passed")
