#!/usr/bin/env python3
"""Times policies that have many rules.

Each is compared with a policy that only accepts, by processor time, so that neither a slow machine
nor a busy one changes the verdict.
"""
import os
import resource
import subprocess

RULE_COUNT = 1000

# For each kind of condition, one that every planned route meets, and some that none does.
CONDITIONS = {
    "block": ("0.0.0.0/0:0-24", ["200.{high}.{low}.0/24", "0.0.0.0/0:25-32"]),
    "community": ("1:*,11:*", ["64999:{at}", "64999:5", "6{at}:*"]),
    "via": ("1", ["7000{at}"]),
    "from": ("5", ["7000{at}", "local"]),
}


def write(name, lines):
    with open(name, "w") as file:
        file.writelines(line + "\n" for line in lines)


def block(at):
    return f"{1 + (at >> 16)}.{at >> 8 & 255}.{at & 255}.0/24"


def attributes(at):
    marks = ",".join(f"{10 * (at >> 16) + half}:{at & 65535}" for half in range(1, 11))
    return f"next-hop=10.0.0.1 path=1,2,3,{6 + at % 1000},5 communities={marks}"


def shared_plan(route_count):
    """The routes have 1,000 sets of attributes, with a line for each."""
    size = route_count // 1000
    for at in range(1000):
        yield f"{' '.join(map(block, range(at * size, (at + 1) * size)))} {attributes(at)}"


def unshared_plan(route_count):
    return (f"{block(at)} {attributes(at)}" for at in range(route_count))


def every_form():
    """Yields each condition that no route meets, alone and amid all the others, which do hold."""
    for name, (_, misses) in CONDITIONS.items():
        others = [f"{other}={met}" for other, (met, _) in CONDITIONS.items() if other != name]
        for missed in misses:
            yield f"{name}={missed}"
            yield " ".join([others[0], f"{name}={missed}", *others[1:]])


def timed(rules):
    write("policy", ["external 64500", *rules, "accept"])
    command = [os.environ["PROGRAM"], *"diff session --plan plan --policy policy -o -".split()]
    before = resource.getrusage(resource.RUSAGE_CHILDREN).ru_utime
    stream = subprocess.run(command, capture_output=True, check=True).stdout
    return stream, resource.getrusage(resource.RUSAGE_CHILDREN).ru_utime - before


def check(plan, forms):
    """Each form gives the conditions of rules that match nothing. They mustn't change the bytes, or
    make the run more than five times as long."""
    write("plan", plan)
    expected, base = timed([])
    for form in forms:
        rules = [form.format(at=at, high=at >> 8, low=at & 255) for at in range(RULE_COUNT)]
        stream, seconds = timed(f"accept {rule} then med={at}" for at, rule in enumerate(rules))
        assert stream == expected, form
        assert seconds < 5 * base, f"{form} took {seconds:.1f} s, and no rules took {base:.1f} s"


write("session", ["open", "open"])
check(shared_plan(1_000_000), ["community=64999:{at}", "via=7000{at}"])
check(shared_plan(200_000), every_form())
check(unshared_plan(50_000), every_form())
