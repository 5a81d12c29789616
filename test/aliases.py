#!/usr/bin/env python3
"""Gives the built program one pipe or file under two names, in every pair of roles.

The simulated machine has no other names for standard input, so these cases need a real one.
"""
import itertools
import os
import subprocess

SESSION = b"open\nopen\nannounce 10.0.0.0/8 next-hop=192.0.2.1 path=64500\n"
PLAN = b"11.0.0.0/8 next-hop=192.0.2.1 path=64500\n"
POLICY = b"internal\naccept\n"
STDIN_NAMES = ["-", "/dev/stdin", "/dev/fd/0", "stdin-link"]


def run(command, **options):
    words = [os.environ["PROGRAM"], *command.split()]
    return subprocess.run(words, capture_output=True, timeout=60, **options)


def write(name, contents):
    with open(name, "wb") as file:
        file.write(contents)


def read(name):
    with open(name, "rb") as file:
        return file.read()


def pipe_of(contents):
    reader, writer = os.pipe()
    os.write(writer, contents)
    os.close(writer)
    return reader


def is_refused(result):
    return result.returncode == 2 and result.stdout == b"" and b"--help" in result.stderr


def a_pipe_is_never_two_inputs():
    commands = [
        "table {} {}",
        "diff {} {} --plan plan",
        "diff {} --plan {}",
        "diff {} --plan plan --policy {}",
        "diff session --plan {} --policy {}",
    ]
    for command in commands:
        for names in itertools.product(STDIN_NAMES, repeat=2):
            result = run(command.format(*names), input=SESSION)
            assert is_refused(result), result

        pipe = pipe_of(SESSION)
        twin = os.dup(pipe)
        result = run(command.format(f"/dev/fd/{pipe}", f"/dev/fd/{twin}"), pass_fds=[pipe, twin])
        assert is_refused(result), result


def two_pipes_are_read_as_files_are():
    for name in STDIN_NAMES:
        pipe = pipe_of(PLAN)
        result = run(f"diff {name} --plan /dev/fd/{pipe}", input=SESSION, pass_fds=[pipe])
        assert (result.returncode, result.stdout) == (0, LISTING), result

        pipe = pipe_of(POLICY)
        result = run(f"diff session --plan {name} --policy /dev/fd/{pipe}", input=PLAN, pass_fds=[pipe])
        assert (result.returncode, result.stdout) == (0, LISTING), result


def a_file_can_be_read_twice():
    write("empty", b"")
    for name in ["empty", "/dev/null"]:
        result = run(f"diff session {name} {name} --plan plan")
        assert (result.returncode, result.stdout) == (0, LISTING), result


def an_input_is_never_overwritten():
    write("input", b"")
    os.symlink("input", "soft")
    os.link("input", "hard")
    file_names = ["input", os.path.abspath("input"), "soft", "hard"]
    roles = [
        ("diff {} --plan plan -o {}", SESSION),
        ("diff session {} --plan plan -o {}", b"withdraw 10.0.0.0/8\n"),
        ("diff session --plan {} -o {}", PLAN),
        ("diff session --plan plan --policy {} -o {}", POLICY),
    ]
    for command, contents in roles:
        write("input", contents)
        for name, out, mode in itertools.product(file_names + STDIN_NAMES, file_names, ["r", "r+"]):
            with open("input", mode) as stdin:
                result = run(command.format(name, out), stdin=stdin)
            assert is_refused(result) and read("input") == contents, result


def any_other_output_is_written():
    expected = run("diff session --plan plan -o -", check=True).stdout
    for redirected, command in [("plan", "--plan -"), ("saved", "--plan plan")]:
        write("saved", b"old")
        with open(redirected) as stdin:
            run(f"diff session {command} -o saved", stdin=stdin, check=True)
        assert read("saved") == expected

    # A device, such as a terminal, loses nothing by being both read and written.
    run("diff session --plan - --allow-empty-plan -o /dev/null", stdin=subprocess.DEVNULL, check=True)


write("session", SESSION)
write("plan", PLAN)
os.symlink("/dev/stdin", "stdin-link")
LISTING = run("diff session --plan plan", check=True).stdout

two_pipes_are_read_as_files_are()
a_file_can_be_read_twice()
a_pipe_is_never_two_inputs()
any_other_output_is_written()
an_input_is_never_overwritten()
