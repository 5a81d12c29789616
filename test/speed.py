#!/usr/bin/env python3
"""Times policies that have many rules, and lists that have many blocks, on up to a million routes.

Many rules are compared with a policy that only accepts, by processor time, so that neither a slow
machine nor a busy one changes the verdict. A long list has a generous limit in seconds.
"""
import resource

from helpers import check_against_by_hand, run, write_lines

# A million /24s, in order from 1.0.0.0.
BLOCKS = [f"{1 + (at >> 16)}.{at >> 8 & 255}.{at & 255}.0/24" for at in range(1_000_000)]
RANGES_OF_EVERY_LENGTH = [f"0.0.0.0/{length}:32-32" for length in range(33)]
RULE_COUNT = 1000

# For each kind of condition, one that every planned route meets, and some that none does.
CONDITIONS = {
    "block": ("0.0.0.0/0:0-24", ["200.{high}.{low}.0/24", "0.0.0.0/0:25-32"]),
    "community": ("1:*,11:*", ["64999:{at}", "64999:5", "6{at}:*"]),
    "via": ("1", ["7000{at}"]),
    "from": ("5", ["7000{at}", "local"]),
}


def attributes(at):
    marks = ",".join(f"{10 * (at >> 16) + half}:{at & 65535}" for half in range(1, 11))
    return f"next-hop=10.0.0.1 path=1,2,3,{6 + at % 1000},5 communities={marks}"


def shared_plan(route_count):
    """The routes have 1,000 sets of attributes, with a line for each."""
    size = route_count // 1000
    for at in range(1000):
        yield f"{' '.join(BLOCKS[at * size : (at + 1) * size])} {attributes(at)}"


def unshared_plan(route_count):
    return (f"{BLOCKS[at]} {attributes(at)}" for at in range(route_count))


def every_form():
    """Yields each condition that no route meets, alone and amid all the others, which do hold."""
    for name, (_, misses) in CONDITIONS.items():
        others = [f"{other}={met}" for other, (met, _) in CONDITIONS.items() if other != name]
        for missed in misses:
            yield f"{name}={missed}"
            yield " ".join([others[0], f"{name}={missed}", *others[1:]])


def timed(rules):
    write_lines("policy", ["external 64500", *rules, "accept"])
    before = resource.getrusage(resource.RUSAGE_CHILDREN).ru_utime
    stream = run("diff session --plan plan --policy policy -o -", check=True).stdout
    return stream, resource.getrusage(resource.RUSAGE_CHILDREN).ru_utime - before


def check_many_rules(plan, forms):
    """Each form gives the conditions of rules that match nothing. They mustn't change the bytes, or
    make the run more than five times as long."""
    write_lines("session", ["open", "open"])
    write_lines("plan", plan)
    expected, base = timed([])
    for form in forms:
        rules = [form.format(at=at, high=at >> 8, low=at & 255) for at in range(RULE_COUNT)]
        stream, seconds = timed(f"accept {rule} then med={at}" for at, rule in enumerate(rules))
        assert stream == expected, form
        assert seconds < 5 * base, f"{form} took {seconds:.1f} s, and no rules took {base:.1f} s"


def check_long_policy_list():
    """Of every hundred /24s, the list has the first. Its other ranges have every length."""
    items = [f"{block}:24-32" for block in BLOCKS[::100]] + RANGES_OF_EVERY_LENGTH
    write_lines("session", ["open four-byte-as"] * 2)
    write_lines("policy", ["external 1", f"reject block={','.join(items)}", "accept then med=5"])
    lines = [(BLOCKS[at : at + 10], at + 2) for at in range(0, len(BLOCKS), 10)]
    write_lines("plan", (f"{' '.join(group)} next-hop=10.0.0.1 path=(7),{last}"
                         for group, last in lines))
    write_lines("by-hand", (
        f"{' '.join(group[last % 100 == 2 :])} next-hop=10.0.0.1 path=1,{last} med=5"
        for group, last in lines
    ))
    report = ("policy line 2: 10000 rejected\npolicy line 3: 990000 accepted\n"
              "policy: 0 unmatched, 0 withheld\n")
    seconds = check_against_by_hand("--policy policy", report)
    assert seconds < 30, f"a million routes took {seconds:.0f} s"


def check_long_leave_list():
    """The plan changes a million /24s and omits 100,000 /32s. The list, which is about as long as an
    argument can be, has all the /32s, one /24 in 200, and a range of every length."""
    hosts = " ".join(block.replace(".0/24", ".1/32") for block in BLOCKS[::10])
    items = BLOCKS[::200] + RANGES_OF_EVERY_LENGTH
    changed = " ".join(block for at, block in enumerate(BLOCKS) if at % 200)
    before, after = "next-hop=10.0.0.1 path=1", "next-hop=10.0.0.2 path=1"
    held = f"announce {' '.join(BLOCKS)} {hosts} {before}"
    write_lines("session", ["open four-byte-as"] * 2 + [held])
    write_lines("plan", [f"{' '.join(BLOCKS)} {after}"])
    write_lines("by-hand", [f"{changed} {after}", f"{' '.join(BLOCKS[::200])} {hosts} {before}"])
    seconds = check_against_by_hand(f"--leave {','.join(items)}", "")
    assert seconds < 30, f"a million routes took {seconds:.0f} s"


check_many_rules(shared_plan(1_000_000), ["community=64999:{at}", "via=7000{at}"])
check_many_rules(shared_plan(200_000), every_form())
check_many_rules(unshared_plan(50_000), every_form())
check_long_policy_list()
check_long_leave_list()
