#!/usr/bin/env python3
"""Plays the neighbor, with a BGP reader and writer that share nothing with the program's.

It saves a session, plans some changes, and replays what the built program writes. The last case is
as large as the Internet's IPv4 table.
"""
import os
import random
import socket
import struct
import subprocess

AS_TRANS = 23456


def message(kind, body):
    return b"\xff" * 16 + struct.pack("!HB", 19 + len(body), kind) + body


def open_message(router_id, four_byte, extended):
    capabilities = b"\x41\x04\0\0\xfb\xf4" * four_byte + b"\x06\0" * extended + b"\x02\0"
    parameters = bytes([2, len(capabilities)]) + capabilities
    return message(1, struct.pack("!BHHIB", 4, 64500, 90, router_id, len(parameters)) + parameters)


def pack(code, numbers):
    return struct.pack(f"!{len(numbers)}{code}", *numbers)


def attributes_of(route, four_byte):
    """Returns the flags and value that each attribute's code should have."""
    path, next_hop, med, communities = route
    segment = bytes([2, len(path)])
    found = {1: (0x40, b"\0"), 3: (0x40, pack("I", [next_hop]))}
    if four_byte:
        found[2] = (0x40, segment + pack("I", path))
    else:
        found[2] = (0x40, segment + pack("H", [n if n < 65536 else AS_TRANS for n in path]))
        if max(path) > 65535:
            found[17] = (0xC0, segment + pack("I", path))
    if med is not None:
        found[4] = (0x80, pack("I", [med]))
    if communities:
        found[8] = (0xC0, pack("I", communities))
    return found


def announcement(route, blocks, four_byte):
    # The order and the long lengths differ from the program's, and mustn't count as a change.
    attributes = b"".join(
        struct.pack("!BBH", flags | 0x10, code, len(value)) + value
        for code, (flags, value) in attributes_of(route, four_byte).items()
    )
    nlri = b"".join(bytes([n]) + pack("I", [address])[: (n + 7) // 8] for address, n in blocks)
    return message(2, struct.pack("!HH", 0, len(attributes)) + attributes + nlri)


def read_blocks(data):
    at = 0
    while at < len(data):
        end = at + 1 + (data[at] + 7) // 8
        assert end <= len(data)
        yield int.from_bytes(data[at + 1 : end].ljust(4, b"\0"), "big"), data[at]
        at = end


def read_attributes(data):
    found = {}
    while data:
        start = 4 if data[0] & 0x10 else 3
        end = start + int.from_bytes(data[2:start], "big")
        assert data[1] not in found and end <= len(data)
        found[data[1]] = (data[0] & ~0x10, data[start:end])
        data = data[end:]
    return found


def read_updates(stream, limit):
    at = 0
    while at < len(stream):
        marker, size, kind = struct.unpack_from("!16sHB", stream, at)
        assert marker == b"\xff" * 16 and kind == 2 and size <= min(limit, len(stream) - at)
        body = stream[at + 19 : at + size]
        middle = 2 + int.from_bytes(body[:2], "big")
        end = middle + 2 + int.from_bytes(body[middle : middle + 2], "big")
        attributes = read_attributes(body[middle + 2 : end])
        yield read_blocks(body[2:middle]), attributes, read_blocks(body[end:])
        at += size


def plan_line(route, blocks):
    path, next_hop, med, communities = route
    words = [f"{socket.inet_ntoa(pack('I', [address]))}/{n}" for address, n in blocks]
    words += [f"next-hop=0.0.0.{next_hop}", "path=" + ",".join(map(str, path))]
    if med is not None:
        words.append(f"med={med}")
    if communities:
        words.append("communities=" + ",".join(f"{c >> 16}:{c & 0xffff}" for c in communities))
    return " ".join(words) + "\n"


def random_route(rng):
    path = tuple(rng.randrange(1, 70_000) for _ in range(rng.randint(1, 6)))
    communities = tuple(sorted(rng.sample(range(1 << 32), rng.randrange(4))))
    return path, rng.randint(1, 3), rng.choice([None, 0, 10]), communities


def random_block(rng):
    host_bits = rng.choice([8, 8, 8, 8, 9, 10, rng.randint(0, 32)])
    return rng.getrandbits(32) >> host_bits << host_bits, 32 - host_bits


def groups(table):
    by_route = {}
    for block, route in table.items():
        by_route.setdefault(route, []).append(block)
    for route, blocks in by_route.items():
        for at in range(0, len(blocks), 500):
            yield route, blocks[at : at + 500]


def check(first, second, block_count, route_count):
    rng = random.Random(block_count)
    four_byte = first[0] and second[0]
    limit = 65535 if first[1] and second[1] else 4096
    routes = [random_route(rng) for _ in range(route_count)]
    held = {random_block(rng): rng.choice(routes) for _ in range(block_count)}
    planned = {block: route for block, route in held.items() if rng.random() < 0.8}
    planned.update((block, rng.choice(routes)) for block in held if rng.random() < 0.1)
    planned.update((random_block(rng), rng.choice(routes)) for _ in range(block_count // 5))

    with open("session", "wb") as file:
        file.write(open_message(1, *first) + open_message(2, *second) + message(4, b""))
        file.writelines(announcement(route, blocks, four_byte) for route, blocks in groups(held))
    with open("plan", "w") as file:
        file.writelines(plan_line(route, blocks) for route, blocks in groups(planned))
    command = [os.environ["PROGRAM"], "diff", "session", "--plan", "plan", "--as4-path", "-o", "-"]
    stream = subprocess.run(command, check=True, stdout=subprocess.PIPE).stdout

    for withdrawn, attributes, announced in read_updates(stream, limit):
        for block in withdrawn:
            assert block not in planned
            del held[block]
        for block in announced:
            assert held.get(block) != planned[block], "an unchanged route was announced"
            assert attributes == attributes_of(planned[block], four_byte)
            held[block] = planned[block]
    assert held == planned

    listed = subprocess.run(command[:1] + ["table", "session", "-"], input=stream, check=True,
                            stdout=subprocess.PIPE).stdout
    assert listed.count(b"\n") == 1 + len(planned)


# An offer is (four-byte numbers, extended messages).
check((True, True), (False, False), 20_000, 3)
check((False, True), (True, True), 100_000, 1)
check((True, False), (True, True), 1_100_000, 150_000)
