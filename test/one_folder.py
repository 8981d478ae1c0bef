#!/usr/bin/env python3
"""Fetches single folders through the built programs, on a real disk and from the largest listings.
"""
import os
import subprocess
from concurrent.futures import ThreadPoolExecutor
from pathlib import Path

from harness import Session, client, make_project, most_entries, running_server, submit, tree


def check_a_folder_runs_as_it_arrives():
    make_project("app/tools", packages=3, video_size=300 << 10)
    os.mkdir("app/tools/cli")
    Path("app/tools/cli/run.sh").write_text("#!/bin/sh\necho hi\n")
    os.chmod("app/tools/cli/run.sh", 0o755)
    os.mkdir("app/tools/bin")
    os.symlink("../cli/run.sh", "app/tools/bin/run")
    client("red", "send", "app")

    fetched = client("ann", "fetch", "red/1", "--only", "tools", "--into", "in")
    assert fetched[1:] == ["saved as in/tools@red-1"], fetched
    assert tree("in/tools@red-1") == tree("app/tools")
    assert subprocess.check_output("in/tools@red-1/bin/run") == b"hi\n"

    # By itself, bin would have a link to whatever is beside it in the destination.
    client("ann", "fetch", "red/1", "--only", "tools/bin", "--into", "in", exit_code=3)
    assert not os.path.exists("in/bin@red-1") and os.listdir("in/bin@red-1.partial") == []


def check_a_name_that_is_not_utf8():
    name = os.fsdecode(b"caf\xe9")
    make_project(f"odd/{name}", packages=1, video_size=1)
    client("blue", "send", "odd")
    client("ann", "fetch", "blue/1", "--only", name, "--into", "in")
    assert tree(f"in/{name}@blue-1") == tree(f"odd/{name}")


def check_a_pipe_elsewhere_stops_the_fetch():
    os.makedirs("piped/src")
    Path("piped/src/a").write_text("hello")
    os.mkfifo("piped/pipe")
    client("team2", "send", "piped", exit_code=1)
    assert client("ann", "fetch", "team2/1", "--only", "src", "--into", "in", exit_code=1) == [
        "team2/1 incomplete 2/3",
        "  unsupported: pipe",
    ]


def store_empty_entries(team, lines):
    assert submit(team, lines) == f"OK {team}/1"
    with Session(team) as session:
        for row in session.ask(f"PLAN {team}/1")[1:-1]:
            assert session.ask(f"PUT {team}/1 {row.split()[0]} 0") == ["OK stored"]


def check_the_most_entries():
    count = most_entries(7) - 3
    paths = [f"a/{i:05x}" for i in range(count)]
    inside = [f"folder {path}" for path in paths]
    store_empty_entries("team0", ["folder a", *inside, "folder b", "file b/x 0"])
    client("ann", "fetch", "team0/1", "--only", "b", "--into", "in")
    assert os.listdir("in/b@team0-1") == ["x"]
    with Session("ann") as session:
        assert [row.split()[1] for row in session.ask("FETCH team0/1 a")[1:-1]] == paths
        for path in paths[::1_001]:
            assert session.ask(f"FETCH team0/1 {path}") == ["OK", "END"]
            assert session.ask(f"FETCH team0/1 {path}x") == ["ERR no_folder"]


def check_many_searches_of_the_largest_pages():
    count = most_entries(4_096, 4_095) - 1
    longest = "%20" * 4_096
    links = [f"link a/{i:04}{'x' * 4_090} {'x' * 4_095}" for i in range(count)]
    store_empty_entries("team1", [f"folder {longest}", "folder a", *links])

    def search(_):
        with Session("team1") as session:
            return [session.ask(f"FETCH team1/1 {path}") for path in [longest, "a/2000"]]

    with ThreadPoolExecutor(60) as pool:
        assert list(pool.map(search, range(60))) == [[["OK", "END"], ["ERR no_folder"]]] * 60

    with Session("ann") as session:
        assert session.ask("FETCH team1/1 a") == ["OK", *links, "END"]


with running_server():
    check_a_folder_runs_as_it_arrives()
    check_a_name_that_is_not_utf8()
    check_a_pipe_elsewhere_stops_the_fetch()
    check_the_most_entries()
    check_many_searches_of_the_largest_pages()
