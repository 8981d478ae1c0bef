#!/usr/bin/env python3
"""Runs the built server and client on real sockets and files, and at the largest sizes.

Each check begins in an empty folder, and makes all that it needs there.
"""
import os
import shutil
from concurrent.futures import ThreadPoolExecutor
from contextlib import ExitStack

from harness import CROWD, Session, client, make_project, most_entries, running_server, submit, tree

DIGEST = "ab" * 32


def make_large_project():
    make_project("app", packages=50, video_size=(40 << 20) + 1)


def make_small_project():
    make_project("small", packages=3, video_size=9 << 20)


def expect_app_is_fetched(number):
    client("ann", "fetch", f"red/{number}", "--into", "inbox")
    assert tree(f"inbox/red-{number}") == tree("app")


def check_a_pipe_is_reported_and_the_rest_outlives_a_kill():
    make_large_project()
    os.mkfifo("app/pipe")
    with running_server():
        assert client("red", "send", "app", exit_code=1)[1:] == ["  unsupported: pipe"]
        packs = sorted(os.listdir("data/packs"))
        assert len(packs) == 16, len(packs)

        os.remove("app/pipe")
        assert client("red", "send", "app")[0].startswith("red/2 complete ")
        assert sorted(os.listdir("data/packs")) == packs

    with running_server():
        expect_app_is_fetched(2)


def check_lost_packs_are_repaired():
    make_large_project()
    with running_server():
        client("red", "send", "app")
        expect_app_is_fetched(1)
        status = client("ann", "status", "red/1")
        for pack in os.listdir("data/packs"):
            os.remove(f"data/packs/{pack}")

        shutil.rmtree("inbox")
        client("ann", "fetch", "red/1", "--into", "inbox", exit_code=3)
        assert client("red", "send", "app", "--repair") == status
        expect_app_is_fetched(1)


def check_many_teams_at_once():
    make_small_project()
    with running_server():
        with ThreadPoolExecutor(2 * len(CROWD)) as pool:
            # Two members of each team send the same folder.
            list(pool.map(lambda team: client(team, "send", "small"), 2 * CROWD))

        expected = tree("small")
        for team in CROWD:
            client("ann", "fetch", f"{team}/1", "--into", "inbox")
            assert tree(f"inbox/{team}-1") == expected


def submit_the_largest_listings():
    most_files = [f"file {i:05x} 1 {DIGEST}" for i in range(most_entries(5))]
    assert submit("blue", most_files) == "OK blue/1"
    assert len(client("ann", "status", "blue/1", exit_code=1)) == 1 + len(most_files)
    assert submit("blue", [*most_files, "folder extra"]) == "ERR too_large"

    largest = f"{16 << 30}" + f" {DIGEST}" * 65_536
    assert submit("blue", [f"file a {largest}"]) == "OK blue/2"
    assert submit("blue", [f"file a {largest}", f"file b {largest}"]) == "OK blue/3"
    assert client("ann", "status", "blue/3", exit_code=1)[:2] == [
        "blue/3 incomplete 0/65537",
        "  no_room: b",
    ]
    assert submit("blue", ["folder " + "%20" * 4_096]) == "OK blue/4"
    assert submit("blue", ["unsupported " + "%20" * 8_193]) == "OK blue/5"
    assert client("ann", "status", "blue/5", exit_code=1)[1:] == ["  unsupported: " + " " * 8_193]


def check_the_largest_listings_outlive_a_shutdown():
    with running_server() as server:
        submit_the_largest_listings()
        listed = client("ann", "list")
        server.terminate()
        assert server.wait(30) == 0

    with running_server(max_files=300):
        assert client("ann", "list") == listed


def hog(connections, name, request):
    """Opens more connections than the server has room for, and leaves a request on each."""
    for _ in range(150):
        session = connections.enter_context(Session(name))
        if session.greeting.startswith("OK "):
            session.send(request)


def check_no_caller_can_shut_out_the_others():
    make_large_project()
    make_small_project()
    with running_server(max_files=300):  # That's room for about 120 connections.
        # blue/1 is there to be sent, and red/1 is too large for a fetch to end unless it's read.
        assert submit("blue", [f"file a 9 {DIGEST}"]) == "OK blue/1"
        assert client("red", "send", "app")[0].startswith("red/1 complete ")

        unfinished = ["", "LI", "SUBMIT 2\nfolder a\n", "PUT blue/1 0-1 9\nx", "FETCH red/1\n"]
        for name in ["blue", "ann", "stranger"]:
            for request in unfinished:
                with ExitStack() as connections:
                    hog(connections, name, request)
                    assert client("red", "send", "small")[0].startswith("red/2 complete ")


for check in [
    check_a_pipe_is_reported_and_the_rest_outlives_a_kill,
    check_lost_packs_are_repaired,
    check_many_teams_at_once,
    check_the_largest_listings_outlive_a_shutdown,
    check_no_caller_can_shut_out_the_others,
]:
    os.mkdir(check.__name__)
    os.chdir(check.__name__)
    check()
    os.chdir("..")
