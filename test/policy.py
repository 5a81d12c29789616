#!/usr/bin/env python3
"""Rewrites plans as a person would, word by word from README.md, and compares that with --policy
and --leave."""
import collections
import ipaddress
import random

from helpers import check_against_by_hand, write_lines

# A route is a dict from each attribute's name to its list of items, and a rule's conditions and
# actions are the same. The choices are few, so that rules often match and routes come out alike.
BLOCKS = ["0.0.0.0/0", "10.0.0.0/7", "10.0.0.0/8", "10.0.0.0/15", "10.0.0.0/16", "10.255.0.0/16",
          "10.255.255.0/24", "10.255.255.128/25", "11.0.0.0/16", "255.255.255.255/32"]
NUMBERS = ["1", "2", "4200000001"]
HOPS = NUMBERS + ["(1)", "(3)", "{2}", "{1,3}", "[2,3]"]
COMMUNITIES = ["1:1", "1:2", "2:1", "65535:1"] * 3 + ["65535:65281", "65535:65282", "65535:65283"]
PATTERNS = COMMUNITIES + ["1:*", "2:*", "65535:*"] * 2
EXTENDED = ["0002000000000040", "4000000000000001", "8000000000000001", "c000000000000001"]


def holds(name, item, block, route):
    path = route["path"]
    if name == "block":
        base, _, lengths = item.partition(":")
        if not lengths:
            return block == base
        shortest, longest = map(int, lengths.split("-"))
        network = ipaddress.ip_network(block)
        is_within = network.subnet_of(ipaddress.ip_network(base))
        return is_within and shortest <= network.prefixlen <= longest
    if name == "community":
        return any(item in forms(community) for community in route.get("communities", []))
    if name == "via":
        return any(item in hop.strip("(){}[]").split(",") for hop in path)
    return all(hop[0] in "([" for hop in path) if item == "local" else path[-1:] == [item]


def forms(community):
    return {community, community.split(":")[0] + ":*"}


def rewritten(route, ours, actions):
    sent = collections.defaultdict(list, route)
    if ours:
        sent["med"] = sent["local-pref"] = []
        sent["path"] = [hop for hop in sent["path"] if hop[0] not in "(["]
        sent["others"] = [other for other in sent["others"] if other.split(":")[1] != "80"]
        extended = sent["extended-communities"]
        sent["extended-communities"] = [each for each in extended if not int(each[:2], 16) & 0x40]
    for name in ["next-hop", "med", "local-pref"]:
        sent[name] = actions.get(name, sent[name])
    removed = set(actions.get("remove-communities", []))
    kept = [community for community in sent["communities"] if not forms(community) & removed]
    sent["communities"] = kept + actions.get("add-communities", [])
    sent["path"] = ([ours] if ours else []) + actions.get("prepend", []) + sent["path"]
    return sent


def is_withheld(route, ours):
    marks = {"65535:65281", "65535:65282", "65535:65283"} if ours else {"65535:65282"}
    return bool(marks & set(route.get("communities", [])))


def exported(plan, ours, rules):
    """Returns the neighbor's table, and the report. A rule that rejects has None for its actions."""
    table, counts = {}, collections.Counter()
    for block, route in plan.items():
        if is_withheld(route, ours):
            counts["withheld"] += 1
            continue
        for at, (conditions, actions) in enumerate(rules):
            if all(any(holds(name, item, block, route) for item in items)
                   for name, items in conditions.items()):
                counts[at] += 1
                if actions is not None:
                    table[block] = rewritten(route, ours, actions)
                break
        else:
            counts["unmatched"] += 1
    report = "".join(
        f"policy line {at + 2}: {counts[at]} {'rejected' if actions is None else 'accepted'}\n"
        for at, (_, actions) in enumerate(rules)
    )
    return table, report + f"policy: {counts['unmatched']} unmatched, {counts['withheld']} withheld\n"


def left(table, held, items, withheld):
    """Returns the neighbor's table when the blocks that the items match are left."""
    result = {}
    for block in BLOCKS:
        is_listed = any(holds("block", item, block, {"path": []}) for item in items)
        source = held if is_listed and block not in withheld else table
        if block in source:
            result[block] = source[block]
    return result


def words(settings):
    given = [(name, items) for name, items in settings.items() if items or name == "path"]
    return " ".join(f"{name}={','.join(items)}" for name, items in given)


def table_lines(table):
    return [f"{block} {words(route)}" for block, route in table.items()]


def rule_line(conditions, actions):
    verb = "reject" if actions is None else "accept"
    return f"{verb} {words(conditions)}" + (f" then {words(actions)}" if actions else "")


def some(rng, choices, fewest=1):
    return rng.choices(choices, k=rng.randint(fewest, 3))


def some_of(rng, settings):
    return dict(rng.sample(list(settings.items()), rng.randint(0, len(settings) - 1)))


def random_route(rng):
    return {"next-hop": ["10.0.0.1"], "path": some(rng, HOPS, 0)} | some_of(rng, {
        "origin": ["egp"],
        "med": ["7"],
        "local-pref": ["100"],
        "aggregator": ["1:10.0.0.9"],
        "communities": some(rng, COMMUNITIES),
        "large-communities": ["1:1:1"],
        "extended-communities": some(rng, EXTENDED),
        "others": some(rng, ["9:80:0a000001", "200:c0:aa", "201:e0:", "202:80:bb"]),
    })


def random_range(rng):
    block = rng.choice(BLOCKS)
    length = int(block.split("/")[1])
    lengths = sorted(max(length, rng.choice([0, 8, 15, 16, 24, 25, 32])) for _ in range(2))
    return rng.choice([block, f"{block}:{lengths[0]}-{lengths[1]}"])


def random_rule(rng, ours):
    conditions = some_of(rng, {
        "block": [random_range(rng) for _ in range(rng.randint(1, 5))],
        "community": some(rng, PATTERNS),
        "via": some(rng, NUMBERS + ["3"]),
        "from": some(rng, NUMBERS + ["local"]),
    })
    actions = {
        "next-hop": ["192.0.2.1"],
        "med": [rng.choice(["0", "7"])],
        "remove-communities": some(rng, PATTERNS),
        "add-communities": some(rng, COMMUNITIES),
    } | ({"prepend": some(rng, NUMBERS)} if ours else {"local-pref": ["0"]})
    return conditions, rng.choice([None, some_of(rng, actions), some_of(rng, actions)])


def check_drawn(seed):
    rng = random.Random(seed)
    ours = rng.choice([None, "1", "4200000001"])
    routes = [random_route(rng) for _ in range(5)]
    plan = {block: rng.choice(routes) for block in rng.sample(BLOCKS, 8)}
    rules = [random_rule(rng, ours) for _ in range(rng.randint(0, 5))]
    table, report = exported(plan, ours, rules)
    held = {block: rng.choice([rng.choice(routes), table.get(block, routes[0])])
            for block in rng.sample(BLOCKS, 5)}
    announcements = [f"announce {line}" for line in table_lines(held)]
    write_lines("session", ["open four-byte-as"] * 2 + announcements)
    write_lines("plan", table_lines(plan))
    neighbor = f"external {ours}" if ours else "internal"
    write_lines("policy", [neighbor] + [rule_line(*rule) for rule in rules])
    write_lines("by-hand", table_lines(table))
    check_against_by_hand("--policy policy", report)

    items = [random_range(rng) for _ in range(rng.randint(1, 5))]
    withheld = {block for block, route in plan.items() if is_withheld(route, ours)}
    write_lines("by-hand", table_lines(left(table, held, items, withheld)))
    check_against_by_hand(f"--policy policy --leave {','.join(items)}", report)
    write_lines("by-hand", table_lines(left(plan, held, items, set())))
    check_against_by_hand(f"--leave {','.join(items)}", "")


for seed in range(500):
    check_drawn(seed)
