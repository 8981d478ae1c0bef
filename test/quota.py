#!/usr/bin/env python3
"""Takes the built server to the limits of a team's default quota."""
from harness import client, start_server, submit


def check_the_most_submissions():
    for number in range(1, 10_001):
        assert submit("red", [f"folder {number}"]) == f"OK red/{number}"

    assert submit("red", ["folder another"]) == "ERR over_quota"
    assert submit("red", ["folder 10000"]) == "OK red/10000"
    assert submit("blue", ["folder 1"]) == "OK blue/1"
    assert len(client("ann", "list")) == 10_001


def check_the_most_files_set_aside():
    files = [f"file {i:05x} {256 << 10} {'ab' * 32}" for i in range((32 << 20) // (5 + 64))]
    fitting = ((32 << 30) - 4_096 - len(files) * (5 + 64)) // (256 << 10)
    for _ in range(2):
        assert submit("team0", files) == "OK team0/1"

    status = client("ann", "status", "team0/1", exit_code=1)
    aside = [row for row in status if row.startswith("  no_room: ")]
    assert aside == [f"  no_room: {i:05x}" for i in range(fitting, len(files))]


server = start_server()
try:
    check_the_most_submissions()
    check_the_most_files_set_aside()
finally:
    server.kill()
