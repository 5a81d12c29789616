#!/usr/bin/env python3
"""Gives the built program one pipe or file in two roles, by every name: as two inputs, as an input
and --out, or as an input and standard output that's redirected with >, >> or 1<>.

The simulated machine has no redirection and no other names for standard input, so these cases need
a real one.
"""
import itertools
import os
import subprocess

from helpers import read, run, write

SESSION = b"open\nopen\nannounce 10.0.0.0/8 next-hop=192.0.2.1 path=64500\n"
PLAN = b"11.0.0.0/8 next-hop=192.0.2.1 path=64500\n"
POLICY = b"internal\naccept\n"
STDIN_NAMES = ["-", "/dev/stdin", "/dev/fd/0", "stdin-link"]
FILE_NAMES = ["input", os.path.abspath("input"), "soft", "hard"]


def pipe_of(contents):
    reader, writer = os.pipe()
    os.write(writer, contents)
    os.close(writer)
    return reader


def is_refused(result):
    return result.returncode == 2 and result.stdout == b"" and b"--help" in result.stderr


def a_pipe_is_never_two_inputs():
    commands = [
        "table {} {}",
        "diff {} {} --plan plan",
        "diff {} --plan {}",
        "diff {} --plan plan --policy {}",
        "diff session --plan {} --policy {}",
    ]
    for command in commands:
        for names in itertools.product(STDIN_NAMES, repeat=2):
            result = run(command.format(*names), input=SESSION)
            assert is_refused(result), result

        pipe = pipe_of(SESSION)
        twin = os.dup(pipe)
        result = run(command.format(f"/dev/fd/{pipe}", f"/dev/fd/{twin}"), pass_fds=[pipe, twin])
        assert is_refused(result), result

    result = run("diff - --plan /dev/stdin", input=SESSION)
    assert b"a pipe can be only one of the inputs" in result.stderr, result


def two_pipes_are_read_as_files_are():
    for name in STDIN_NAMES:
        pipe = pipe_of(PLAN)
        result = run(f"diff {name} --plan /dev/fd/{pipe}", input=SESSION, pass_fds=[pipe])
        assert (result.returncode, result.stdout) == (0, LISTING), result

        pipe = pipe_of(POLICY)
        result = run(f"diff session --plan {name} --policy /dev/fd/{pipe}", input=PLAN, pass_fds=[pipe])
        assert (result.returncode, result.stdout) == (0, LISTING), result


def a_file_can_be_read_twice():
    write("empty", b"")
    for name in ["empty", "/dev/null"]:
        result = run(f"diff session {name} {name} --plan plan")
        assert (result.returncode, result.stdout) == (0, LISTING), result


def an_input_is_never_overwritten():
    roles = [
        ("diff {} --plan plan -o {}", SESSION),
        ("diff session {} --plan plan -o {}", b"withdraw 10.0.0.0/8\n"),
        ("diff session --plan {} -o {}", PLAN),
        ("diff session --plan plan --policy {} -o {}", POLICY),
    ]
    for command, contents in roles:
        write("input", contents)
        for name, out, mode in itertools.product(FILE_NAMES + STDIN_NAMES, FILE_NAMES, ["r", "r+"]):
            with open("input", mode) as stdin:
                result = run(command.format(name, out), stdin=stdin)
            assert is_refused(result) and read("input") == contents, result


def redirected(command, contents, target, mode):
    """Runs a command with the file `input` as standard input, and the target opened as a shell opens
    it for >, >> or 1<>. Returns the result, and what the target held just before and after."""
    write("input", contents)
    write("saved", b"old")
    with open("input") as stdin, open(target, mode) as stdout:
        before = read(target)
        result = run(command, stdin=stdin, stdout=stdout)
    return result, before, read(target)


def only_a_session_with_contents_can_be_standard_output():
    """Any other input is refused untouched. That one gets just what another file would."""
    more = b"withdraw 10.0.0.0/8\n"
    diffs = [
        ("diff {} --plan plan", SESSION, "session"),
        ("diff session {} --plan plan", more, "session"),
        ("diff {} session --plan plan --policy policy", b"# nothing\n", "session"),
        ("diff session --plan {} --allow-empty-plan", PLAN, "plan"),
        ("diff session --plan plan --policy {}", POLICY, "policy"),
    ]
    roles = [("table {}", SESSION, "session"), ("table session {}", more, "session")]
    for out in ["", "-o -", "-o saved"]:
        roles += [(f"{command} {out}", contents, role) for command, contents, role in diffs]

    names = FILE_NAMES + STDIN_NAMES
    for (form, whole, role), name, mode in itertools.product(roles, names, ["w", "a", "r+"]):
        command = form.format(name)
        write("other", b"")
        result, _, printed = redirected(command, whole, "other", mode)
        assert result.returncode == 0, result

        for contents in [whole, b""]:
            result, before, after = redirected(command, contents, "input", mode)
            if role == "session" and before:
                expected = before + printed if mode == "a" else printed + before[len(printed) :]
                assert (result.returncode, after) == (0, expected), (mode, result)
            else:
                assert result.returncode == 2 and b"standard output" in result.stderr, (mode, result)
                assert (after, read("saved")) == (before, b"old"), (mode, result)


def saved_messages_can_be_appended_to_but_not_replaced():
    """This is the use that README.md describes, with a file of BGP bytes."""
    later = b"12.0.0.0/8 next-hop=192.0.2.1 path=64500 origin=igp\n"
    write("later", later)
    run("diff session --plan plan -o sent", check=True)
    diff, table = "diff session sent --plan later -o -", "table session sent"
    with open("sent", "a") as stdout:
        run(diff, stdout=stdout, check=True)
    assert run(table, check=True).stdout.splitlines(keepends=True)[1:] == [later]

    # With >, the file is emptied before the program can read it.
    for command in [diff, table]:
        with open("sent", "w") as stdout:
            result = run(command, stdout=stdout)
        assert (result.returncode, read("sent")) == (2, b""), result
    run(table, check=True)

    with open("later", "a") as stdout:
        result = run("diff session --plan later -o -", stdout=stdout)
    assert (result.returncode, read("later")) == (2, later), result


def standard_output_may_be_a_device_that_is_read():
    command = "diff session /dev/null --plan - --allow-empty-plan"
    run(command, stdin=subprocess.DEVNULL, stdout=subprocess.DEVNULL, check=True)


def any_other_output_is_written():
    expected = run("diff session --plan plan -o -", check=True).stdout
    for name, command in [("plan", "--plan -"), ("saved", "--plan plan")]:
        write("saved", b"old")
        with open(name) as stdin:
            run(f"diff session {command} -o saved", stdin=stdin, check=True)
        assert read("saved") == expected

    # A device, such as a terminal, loses nothing by being both read and written.
    run("diff session --plan - --allow-empty-plan -o /dev/null", stdin=subprocess.DEVNULL, check=True)


write("session", SESSION)
write("plan", PLAN)
write("policy", POLICY)
write("input", b"")
os.symlink("input", "soft")
os.link("input", "hard")
os.symlink("/dev/stdin", "stdin-link")
LISTING = run("diff session --plan plan", check=True).stdout

two_pipes_are_read_as_files_are()
a_file_can_be_read_twice()
a_pipe_is_never_two_inputs()
any_other_output_is_written()
an_input_is_never_overwritten()
standard_output_may_be_a_device_that_is_read()
only_a_session_with_contents_can_be_standard_output()
saved_messages_can_be_appended_to_but_not_replaced()
