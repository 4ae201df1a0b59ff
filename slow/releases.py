#!/usr/bin/env python3
"""Builds two later releases of the game, and opens this release's save in each.

Run it from the project's top. It works in a temporary folder.
"""
import fcntl, os, pty, select, shutil, struct, subprocess, tempfile, termios


def build(folder, old="", new=""):
    """Builds the game with one change to its gallery, and returns the program."""
    shutil.copytree("src", f"{folder}/src")
    shutil.copytree("saved", f"{folder}/saved")
    shutil.copy("package.stet", folder)
    with open("src/gallery.stet") as file:
        gallery = file.read()
    assert old in gallery
    with open(f"{folder}/src/gallery.stet", "w") as file:
        file.write(gallery.replace(old, new, 1))
    subprocess.run(["stet", "build"], cwd=folder, check=True)
    return f"{folder}/tmp/main"


def play(program, save, steps):
    """Types each step's keys and waits for its text, and then quits. Returns all the output."""
    pid, terminal = pty.fork()
    if pid == 0:
        fcntl.ioctl(0, termios.TIOCSWINSZ, struct.pack("HHHH", 24, 80, 0, 0))
        os.execve(program, [program, "--save", save], {"TERM": "xterm", "LANG": "C.UTF-8"})
    output = b""
    for keys, text in steps:
        os.write(terminal, keys.encode())
        start = len(output)
        while text.encode() not in output[start:]:
            assert select.select([terminal], [], [], 10)[0], f"it didn't show {text}"
            output += os.read(terminal, 65536)
    os.write(terminal, b"q")
    assert os.waitpid(pid, 0)[1] == 0
    os.close(terminal)
    return output.decode(errors="replace")


with tempfile.TemporaryDirectory() as top:
    first, second = f"{top}/first", f"{top}/second"
    play(build(f"{top}/now"), first, [
        ("", "Press Enter"),
        ("\rwawwdwdddddddddd\raaaaagwdd", "Turn 9, par 26"),
    ])
    shutil.copy(first, second)

    shown = play(build(f"{top}/bench", "#aaaaa#", "#aaaa##"), first, [
        ("", "Room 2 starts afresh"),
        ("\r", "Turn 0, par 26"),
        ("up", "Turn 16, par 16, best 16"),
        ("u" * 16, "Turn 0, par 16, best 16"),
        ("n", "Turn 0, par 26"),
    ])
    assert "★" in shown and "✓" not in shown

    shown = play(build(f"{top}/par", "par: 16,", "par: 15,"), second, [
        ("", "carry on in room 2"),
        ("\r", "Turn 9, par 26"),
        ("p", "Turn 16, par 15, best 16"),
    ])
    assert "✓" in shown and "★" not in shown and "afresh" not in shown
    print("passed")
