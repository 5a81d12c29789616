#!/usr/bin/env python3
"""Plays the neighbor, with a BGP reader and writer that share nothing with the program's.

It saves a session, plans some changes, and replays what the built program writes. The last case is
as large as the Internet's IPv4 table.
"""
import collections
import ipaddress
import itertools
import os
import random
import socket
import struct
import subprocess

AS_TRANS = 23456
SET, SEQUENCE, CONFED_SEQUENCE, CONFED_SET = 1, 2, 3, 4
BAD_NEXT_HOPS = [
    ipaddress.IPv4Network(block)
    for block in ["0.0.0.0/8", "127.0.0.0/8", "224.0.0.0/4", "255.255.255.255/32"]
]

# A path is a tuple of hops, each a segment type and its numbers. Sets of any kind are sorted.
Route = collections.namedtuple(
    "Route",
    "path next_hop med communities origin local_pref atomic aggregator extended large others",
    defaults=[0, None, False, None, (), (), ()],
)


def message(kind, body):
    return b"\xff" * 16 + struct.pack("!HB", 19 + len(body), kind) + body


def open_message(router_id, four_byte, extended):
    capabilities = b"\x41\x04\0\0\xfb\xf4" * four_byte + b"\x06\0" * extended + b"\x02\0"
    parameters = bytes([2, len(capabilities)]) + capabilities
    return message(1, struct.pack("!BHHIB", 4, 64500, 90, router_id, len(parameters)) + parameters)


def pack(code, numbers):
    return struct.pack(f"!{len(numbers)}{code}", *numbers)


def networks(numbers, four_byte):
    if four_byte:
        return pack("I", numbers)
    return pack("H", [n if n < 65536 else AS_TRANS for n in numbers])


def path_value(path, four_byte, longest):
    segments = []
    for kind, numbers in path:
        joins = kind in (SEQUENCE, CONFED_SEQUENCE) and segments and segments[-1][0] == kind
        if joins and len(segments[-1][1]) < longest:
            segments[-1][1].extend(numbers)
        else:
            segments.append((kind, list(numbers)))
    return b"".join(bytes([kind, len(ns)]) + networks(ns, four_byte) for kind, ns in segments)


def attributes_of(route, four_byte, longest=255):
    """Returns the flags and value that each attribute's code should have."""
    found = {
        1: (0x40, bytes([route.origin])),
        3: (0x40, pack("I", [route.next_hop])),
        2: (0x40, path_value(route.path, four_byte, longest)),
    }
    if not four_byte and any(max(numbers) > 65535 for _, numbers in route.path):
        outside = [hop for hop in route.path if hop[0] in (SET, SEQUENCE)]
        found[17] = (0xC0, path_value(outside, True, longest))
    if route.med is not None:
        found[4] = (0x80, pack("I", [route.med]))
    if route.local_pref is not None:
        found[5] = (0x40, pack("I", [route.local_pref]))
    if route.atomic:
        found[6] = (0x40, b"")
    if route.aggregator:
        network, address = route.aggregator
        found[7] = (0xC0, networks([network], four_byte) + pack("I", [address]))
        if not four_byte and network > 65535:
            found[18] = (0xC0, pack("I", [network, address]))
    if route.communities:
        found[8] = (0xC0, pack("I", route.communities))
    if route.extended:
        found[16] = (0xC0, pack("Q", route.extended))
    if route.large:
        found[32] = (0xC0, pack("I", list(itertools.chain(*route.large))))
    found.update((code, (flags, value)) for code, flags, value in route.others)
    return found


def announcement(route, blocks, four_byte):
    # The order, the long lengths and the short segments differ from the program's, and mustn't
    # count as a change.
    attributes = b"".join(
        struct.pack("!BBH", flags | 0x10, code, len(value)) + value
        for code, (flags, value) in attributes_of(route, four_byte, longest=4).items()
    )
    nlri = b"".join(bytes([n]) + pack("I", [address])[: (n + 7) // 8] for address, n in blocks)
    return message(2, struct.pack("!HH", 0, len(attributes)) + attributes + nlri)


def read_blocks(data):
    at = 0
    while at < len(data):
        end = at + 1 + (data[at] + 7) // 8
        assert end <= len(data)
        yield int.from_bytes(data[at + 1 : end].ljust(4, b"\0"), "big"), data[at]
        at = end


def read_attributes(data):
    found = {}
    while data:
        start = 4 if data[0] & 0x10 else 3
        end = start + int.from_bytes(data[2:start], "big")
        assert data[1] > max(found, default=-1) and end <= len(data)
        found[data[1]] = (data[0] & ~0x10, data[start:end])
        data = data[end:]
    return found


def read_updates(stream, limit):
    at = 0
    while at < len(stream):
        marker, size, kind = struct.unpack_from("!16sHB", stream, at)
        assert marker == b"\xff" * 16 and kind == 2 and size <= min(limit, len(stream) - at)
        body = stream[at + 19 : at + size]
        middle = 2 + int.from_bytes(body[:2], "big")
        end = middle + 2 + int.from_bytes(body[middle : middle + 2], "big")
        attributes = read_attributes(body[middle + 2 : end])
        yield read_blocks(body[2:middle]), attributes, read_blocks(body[end:])
        at += size


def dotted(address):
    return socket.inet_ntoa(pack("I", [address]))


def plan_line(route, blocks):
    """Returns the line as `table` should print it."""
    forms = {SET: "{%s}", SEQUENCE: "%s", CONFED_SEQUENCE: "(%s)", CONFED_SET: "[%s]"}
    words = [f"{dotted(address)}/{n}" for address, n in blocks]
    words.append(f"next-hop={dotted(route.next_hop)}")
    words.append("path=" + ",".join(forms[k] % ",".join(map(str, ns)) for k, ns in route.path))
    words.append("origin=" + ["igp", "egp", "incomplete"][route.origin])
    if route.med is not None:
        words.append(f"med={route.med}")
    if route.local_pref is not None:
        words.append(f"local-pref={route.local_pref}")
    if route.atomic:
        words.append("atomic-aggregate")
    if route.aggregator:
        words.append(f"aggregator={route.aggregator[0]}:{dotted(route.aggregator[1])}")
    for name, items in [
        ("communities", [f"{c >> 16}:{c & 0xffff}" for c in route.communities]),
        ("extended-communities", [f"{c:016x}" for c in route.extended]),
        ("large-communities", ["%d:%d:%d" % c for c in route.large]),
        ("others", [f"{code}:{flags:x}:{value.hex()}" for code, flags, value in route.others]),
    ]:
        if items:
            words.append(f"{name}={','.join(items)}")
    return " ".join(words) + "\n"


def some(rng, counts, draw):
    return tuple(sorted({draw() for _ in range(rng.choice(counts))}))


def usual_route(rng):
    path = tuple((SEQUENCE, (rng.randrange(1, 70_000),)) for _ in range(rng.randint(1, 6)))
    communities = some(rng, range(4), lambda: rng.getrandbits(32))
    return Route(path, 0x0A000000 + rng.randint(1, 3), rng.choice([None, 0, 10]), communities)


def any_route(rng, widest=(1 << 32) - 1):
    """Draws every kind of attribute and hop, with sizes on both sides of a one-byte length."""

    def word():
        return rng.choice([0, (1 << 32) - 1, rng.getrandbits(32)])

    def network(top=widest):
        return min(top, rng.choice([AS_TRANS, 65535, rng.getrandbits(16), 65536, word()]))

    def hops(single, group, count, top):
        return tuple(
            (group, some(rng, [1, 3], lambda: network(top)))
            if count < 9 and rng.random() < 0.3
            else (single, (network(top),))
            for _ in range(count)
        )

    # AS4_PATH can carry a confederation's hops only at the front, with two-byte numbers.
    path = hops(CONFED_SEQUENCE, CONFED_SET, rng.choice([0, 0, 1, 4]), 65535)
    top = rng.choice([65535, widest])
    path += hops(SEQUENCE, SET, rng.choice([0, 1, 2, 5, 8, 63, 64, 255, 256]), top)
    codes = some(rng, [0, 1, 4], lambda: rng.choice([0, 9, 10, 13, 19, 31, 33, 35, 128, 255]))
    return Route(
        path,
        word(),
        med=rng.choice([None, word()]),
        communities=some(rng, [0, 1, 63, 64], lambda: rng.getrandbits(32)),
        origin=rng.randrange(3),
        local_pref=rng.choice([None, word()]),
        atomic=rng.random() < 0.5,
        aggregator=rng.choice([None, (network(), word())]),
        extended=some(rng, [0, 1, 3], lambda: rng.getrandbits(64)),
        large=some(rng, [0, 1, 3], lambda: (word(), word(), word())),
        others=tuple(
            (code, rng.choice([0x80, 0xC0, 0xE0]), rng.randbytes(rng.choice([0, 3, 4, 255, 256])))
            for code in codes
        ),
    )


def two_byte_route(rng):
    return any_route(rng, widest=65535)


def is_well_formed(code, flags, value):
    allowed = {
        9: [(0x80, 4)],
        10: [(0x80, size) for size in range(4, len(value) + 1, 4)],
        35: [(0xC0, 4), (0xE0, 4)],
    }
    return code not in allowed or (flags, len(value)) in allowed[code]


def mended(route):
    """Returns the route without any value that README.md rules out."""
    path = tuple((kind, tuple(sorted({n or 1 for n in numbers}))) for kind, numbers in route.path)
    is_bad = any(ipaddress.IPv4Address(route.next_hop) in block for block in BAD_NEXT_HOPS)
    return route._replace(
        path=path,
        next_hop=0xFFFFFFFE if is_bad else route.next_hop,
        aggregator=route.aggregator and (route.aggregator[0] or 1, route.aggregator[1]),
        others=tuple(other for other in route.others if is_well_formed(*other)),
    )


def random_block(rng):
    host_bits = rng.choice([8, 8, 8, 8, 9, 10, rng.randint(0, 32)])
    return rng.getrandbits(32) >> host_bits << host_bits, 32 - host_bits


def groups(table):
    by_route = {}
    for block, route in table.items():
        by_route.setdefault(route, []).append(block)
    for route, blocks in by_route.items():
        for at in range(0, len(blocks), 500):
            yield route, blocks[at : at + 500]


def check(first, second, block_count, route_count, random_route):
    rng = random.Random(f"{first} {second} {block_count}")
    four_byte = first[0] and second[0]
    limit = 65535 if first[1] and second[1] else 4096
    routes = [random_route(rng) for _ in range(route_count)]
    # The neighbor may hold and keep any route, but is told only sound ones.
    sound = [mended(route) for route in routes]
    routes += sound
    held = {random_block(rng): rng.choice(routes) for _ in range(block_count)}
    planned = {block: route for block, route in held.items() if rng.random() < 0.8}
    planned.update((block, rng.choice(sound)) for block in held if rng.random() < 0.1)
    planned.update((random_block(rng), rng.choice(sound)) for _ in range(block_count // 5))

    with open("session", "wb") as file:
        file.write(open_message(1, *first) + open_message(2, *second) + message(4, b""))
        file.writelines(announcement(route, blocks, four_byte) for route, blocks in groups(held))
    with open("plan", "w") as file:
        file.writelines(plan_line(route, blocks) for route, blocks in groups(planned))
    command = [os.environ["PROGRAM"], "diff", "session", "--plan", "plan", "-o", "-"]
    if random_route is not two_byte_route:
        command.append("--as4-path")
    stream = subprocess.run(command, check=True, stdout=subprocess.PIPE).stdout

    has_withdrawn = False
    for withdrawn, attributes, announced in read_updates(stream, limit):
        for block in withdrawn:
            assert block not in planned
            del held[block]
            has_withdrawn = True
        announced = list(announced)
        assert not (has_withdrawn and (attributes or announced)), "a withdrawal came too soon"
        for route in {planned[block] for block in announced}:
            assert attributes == attributes_of(route, four_byte)
        for block in announced:
            assert held.get(block) != planned[block], "an unchanged route was announced"
            held[block] = planned[block]
    assert held == planned

    listed = subprocess.run(command[:1] + ["table", "session", "-"], input=stream, check=True,
                            stdout=subprocess.PIPE).stdout
    lines = listed.decode().splitlines(keepends=True)[1:]
    assert len(lines) == len(planned)
    for line, block in zip(lines[:5000], sorted(planned)):
        assert line == plan_line(planned[block], [block]), line


def check_refusals(route_count):
    """Plans each drawn value that's ruled out, in a route that has no other."""
    rng = random.Random(route_count)
    with open("session", "wb") as file:
        file.write(open_message(1, True, True) + open_message(2, True, True))
    command = [os.environ["PROGRAM"], "diff", "session", "--plan", "-", "-o", "-"]
    tried = set()
    for _ in range(route_count):
        route = any_route(rng)
        sound = mended(route)
        for field, value in route._asdict().items():
            if value == getattr(sound, field):
                continue
            plan = plan_line(sound, [(9 << 24, 8), (11 << 24, 8)])
            plan += plan_line(sound._replace(**{field: value}), [(10 << 24, 8)])
            result = subprocess.run(command, input=plan.encode(), capture_output=True)
            assert (result.returncode, result.stdout) == (1, b""), f"a bad {field} wasn't refused"
            name = field.replace("_", "-")
            assert b"10.0.0.0/8" in result.stderr and f"`{name}`".encode() in result.stderr, result
            tried.add(name)
    assert tried == {"next-hop", "path", "aggregator", "others"}


check_refusals(100)

# An offer is (four-byte numbers, extended messages).
for first, second in itertools.product([(False, True), (True, False), (True, True)], repeat=2):
    check(first, second, 2000, 300, any_route)
check((False, False), (True, False), 2000, 300, two_byte_route)
check((True, True), (False, False), 20_000, 3, usual_route)
check((False, True), (True, True), 100_000, 1, usual_route)
check((True, False), (True, True), 1_100_000, 150_000, usual_route)
