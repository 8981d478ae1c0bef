#!/usr/bin/env python3
"""Takes the built server to the limits of a team's quota."""
from hashlib import sha256

from harness import ask, client, footprint, most_entries, running_server, submit

MOST_FILES = most_entries(5)


def check_the_most_submissions():
    for number in range(1, 10_001):
        assert submit("red", [f"folder {number}"]) == f"OK red/{number}"

    assert submit("red", ["folder another"]) == "ERR over_quota"
    assert submit("red", ["folder 10000"]) == "OK red/10000"
    assert submit("blue", ["folder 1"]) == "OK blue/1"
    assert len(client("ann", "list")) == 10_001


def check_the_most_files_set_aside():
    files = [f"file {i:05x} {256 << 10} {'ab' * 32}" for i in range(MOST_FILES)]
    fitting = ((32 << 30) - 4_096 - len(files) * footprint(5)) // (256 << 10)
    for _ in range(2):
        assert submit("team0", files) == "OK team0/1"

    status = client("ann", "status", "team0/1", exit_code=1)
    aside = [row for row in status if row.startswith("  no_room: ")]
    assert aside == [f"  no_room: {i:05x}" for i in range(fitting, len(files))]


def copies_of(text, count):
    digest = sha256(text.encode()).hexdigest()
    return [f"file {i:05x} {len(text)} {digest}" for i in range(count)]


def check_the_most_parcels_are_resumed():
    text = "x" * (252 << 10)  # Sixteen of these make a parcel.
    files = copies_of(text, 2**17)
    assert submit("team1", files) == "OK team1/1"
    assert ask("team1", f"PUT team1/1 0-16 {16 * len(text)}", 16 * text) == "OK stored"
    assert submit("team1", files) == "OK team1/1"
    assert client("ann", "status", "team1/1")[0].startswith("team1/1 complete ")


def check_the_largest_description_goes_over_once():
    assert submit("team2", copies_of("x" * 100, MOST_FILES)) == "OK team2/1"
    assert submit("team2", copies_of("y" * 100, MOST_FILES)) == "ERR over_quota"
    for _ in range(2):
        assert submit("team2", copies_of("x", MOST_FILES)) == "OK team2/2"

    assert ask("team2", "STATUS team2/2") == f"OK incomplete 0/{MOST_FILES}"
    assert submit("team2", []) == "ERR over_quota"


with running_server():
    check_the_most_submissions()
    check_the_most_files_set_aside()
    check_the_most_parcels_are_resumed()

with running_server("--quota-mib", "40"):
    check_the_largest_description_goes_over_once()
