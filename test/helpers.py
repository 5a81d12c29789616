"""What the scripts share. The models that judge the program stay in the scripts that use them."""
import os
import subprocess
import time


def run(command, stdout=subprocess.PIPE, **options):
    """Runs the built program, with the command's words as its arguments."""
    words = [os.environ["PROGRAM"], *command.split()]
    return subprocess.run(words, stdout=stdout, stderr=subprocess.PIPE, timeout=60, **options)


def read(name):
    with open(name, "rb") as file:
        return file.read()


def write(name, contents):
    with open(name, "wb") as file:
        file.write(contents)


def write_lines(name, lines):
    write(name, "".join(line + "\n" for line in lines).encode())


def diff(arguments):
    """Returns the bytes of the messages, and what was said on standard error."""
    result = run(f"diff {arguments} --allow-empty-plan -o -")
    assert result.returncode == 0, result
    return result.stdout, result.stderr.decode()


def check_against_by_hand(options, report):
    """The file plan and the options must have just the effect of the file by-hand, and only once.
    Returns how many seconds they took."""
    started = time.monotonic()
    stream, said = diff(f"session --plan plan {options}")
    seconds = time.monotonic() - started
    expected_stream, summary = diff("session --plan by-hand")
    assert said == report + summary, (said, report + summary)
    assert stream == expected_stream
    write("sent", stream)
    assert diff(f"session sent --plan plan {options}")[0] == b""
    return seconds
