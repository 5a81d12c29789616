#!/usr/bin/env python3
"""Times policies that have many rules.

Each is compared with a policy that only accepts, by processor time, so that neither a slow machine
nor a busy one changes the verdict.
"""
import os
import resource
import subprocess

RULE_COUNT = 1000


def write(name, lines):
    with open(name, "w") as file:
        file.writelines(line + "\n" for line in lines)


def block(at):
    return f"{1 + (at >> 16)}.{at >> 8 & 255}.{at & 255}.0/24"


def attributes(at):
    marks = ",".join(f"{10 * (at >> 16) + half}:{at & 65535}" for half in range(1, 11))
    return f"next-hop=10.0.0.1 path=1,2,3,4,{5 + at % 1000} communities={marks}"


def shared_plan(route_count):
    """The routes have 1,000 sets of attributes, with a line for each."""
    size = route_count // 1000
    for at in range(1000):
        yield f"{' '.join(map(block, range(at * size, (at + 1) * size)))} {attributes(at)}"


def timed(rules):
    write("policy", ["external 64500", *rules, "accept"])
    command = [os.environ["PROGRAM"], *"diff session --plan plan --policy policy -o -".split()]
    before = resource.getrusage(resource.RUSAGE_CHILDREN).ru_utime
    stream = subprocess.run(command, capture_output=True, check=True).stdout
    return stream, resource.getrusage(resource.RUSAGE_CHILDREN).ru_utime - before


def check(plan, forms):
    """Each form gives the conditions of rules that match nothing. They mustn't change the bytes, or
    make the run more than five times as long."""
    write("plan", plan)
    expected, base = timed([])
    for form in forms:
        rules = [form.format(at=at, high=at >> 8, low=at & 255) for at in range(RULE_COUNT)]
        stream, seconds = timed(f"accept {rule} then med={at}" for at, rule in enumerate(rules))
        assert stream == expected, form
        assert seconds < 5 * base, f"{form} took {seconds:.1f} s, and no rules took {base:.1f} s"


write("session", ["open", "open"])
check(shared_plan(1_000_000), ["community=64999:{at}", "via=7000{at}"])
