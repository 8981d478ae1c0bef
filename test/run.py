#!/usr/bin/env python3
"""Runs the built server and client on real sockets and files, and at the largest sizes.

The test runner starts this in an empty folder, and sets PROGRAM, BIN and PORT.
"""
import os
import random
import resource
import socket
import subprocess
from concurrent.futures import ThreadPoolExecutor
from contextlib import ExitStack
from pathlib import Path

PORT = int(os.environ["PORT"])
ADDRESS = f"127.0.0.1:{PORT}"
CROWD = [f"team{i}" for i in range(12)]
DIGEST = "ab" * 32


def token(name):
    return f"{name}-0123456789abcdef"


def start_server(data="data", max_files=None):
    def limit_files():
        if max_files:
            resource.setrlimit(resource.RLIMIT_NOFILE, (max_files, max_files))

    teams = ",".join(f"{name}:{token(name)}" for name in ["red", "blue", *CROWD])
    server = subprocess.Popen(
        [os.environ["PROGRAM"], "--listen", ADDRESS, "--data", data],
        env={**os.environ, "TEAMS": teams, "ORGANIZERS": f"ann:{token('ann')}"},
        stdout=subprocess.PIPE,
        preexec_fn=limit_files,
    )
    assert server.stdout.readline().startswith(b"listening")
    return server


def client(name, *arguments, exit_code=0):
    done = subprocess.run(
        [f"{os.environ['BIN']}/client", "--server", ADDRESS, *arguments],
        env={**os.environ, "TOKEN": token(name)},
        capture_output=True,
        text=True,
        timeout=120,
    )
    assert done.returncode == exit_code, done
    return done.stdout.splitlines()


def submit(name, lines):
    with socket.create_connection(("127.0.0.1", PORT), timeout=120) as connection:
        request = [f"HELLO {token(name)}", f"SUBMIT {len(lines)}", *lines, ""]
        connection.sendall("\n".join(request).encode())
        with connection.makefile() as replies:
            assert replies.readline() == f"OK team {name}\n"
            return replies.readline().strip()


def tree(root):
    """Maps each path below root to its bytes, or to None for a folder."""
    return {
        path.relative_to(root): None if path.is_dir() else path.read_bytes()
        for path in Path(root).rglob("*")
    }


def make_project(root, packages, video_size):
    rng = random.Random(1)
    for package in range(packages):
        folder = Path(root, "node_modules", f"package{package}")
        (folder / "empty").mkdir(parents=True)
        for i in range(100):
            (folder / f"{i}.js").write_bytes(rng.randbytes(7 * i))

    Path(root, "demo.mp4").write_bytes(rng.randbytes(video_size))
    for name in ["my notes 100%.txt", "line\nbreak", "é", "END", os.fsdecode(b"latin\xe9")]:
        Path(root, name).write_text("odd")


def check_a_link_is_reported_and_the_rest_is_stored():
    make_project("app", packages=50, video_size=(40 << 20) + 1)
    os.symlink("demo.mp4", "app/latest")
    assert client("red", "send", "app", exit_code=1)[1:] == ["  unsupported: latest"]
    packs = sorted(os.listdir("data/packs"))
    assert len(packs) == 16, len(packs)

    os.remove("app/latest")
    assert client("red", "send", "app")[0].startswith("red/2 complete ")
    assert sorted(os.listdir("data/packs")) == packs


def check_the_tree_arrives_whole():
    client("ann", "fetch", "red/2", "--into", "inbox")
    assert tree("inbox/red-2") == tree("app")


def check_many_teams_at_once():
    make_project("small", packages=3, video_size=9 << 20)
    with ThreadPoolExecutor(2 * len(CROWD)) as pool:
        # Two members of each team send the same folder.
        list(pool.map(lambda team: client(team, "send", "small"), 2 * CROWD))

    expected = tree("small")
    for team in CROWD:
        client("ann", "fetch", f"{team}/1", "--into", "inbox")
        assert tree(f"inbox/{team}-1") == expected


def check_the_largest_listings():
    most_files = [f"file {i:05x} 1 {DIGEST}" for i in range((32 << 20) // (5 + 64))]
    assert submit("blue", most_files) == "OK blue/1"
    assert len(client("ann", "status", "blue/1", exit_code=1)) == 1 + len(most_files)
    assert submit("blue", [*most_files, "folder extra"]) == "ERR too_large"

    largest = f"{16 << 30}" + f" {DIGEST}" * 65_536
    assert submit("blue", [f"file a {largest}"]) == "OK blue/2"
    assert submit("blue", [f"file a {largest}", f"file b {largest}"]) == "OK blue/3"
    assert client("ann", "status", "blue/3", exit_code=1)[:2] == [
        "blue/3 incomplete 0/65537",
        "  no_room: b",
    ]
    assert submit("blue", ["folder " + "%20" * 4_096]) == "OK blue/4"
    assert submit("blue", ["unsupported " + "%20" * 8_193]) == "OK blue/5"
    assert client("ann", "status", "blue/5", exit_code=1)[1:] == ["  unsupported: " + " " * 8_193]

    # About three quarters of these are set aside.
    too_many = [f"file {i:05x} {256 << 10} {DIGEST}" for i in range(len(most_files))]
    for _ in range(2):
        assert submit("blue", too_many) == "OK blue/6"


def check_the_most_submissions():
    for number in range(1, 10_001):
        assert submit("red", [f"folder {number}"]) == f"OK red/{number}"

    assert submit("red", ["folder another"]) == "ERR over_quota"
    assert submit("red", ["folder 10000"]) == "OK red/10000"
    assert submit("blue", ["folder 1"]) == "OK blue/1"
    assert len(client("ann", "list")) == 10_001


def hog(connections, name, request):
    """Opens more connections than the server has room for, and leaves a request on each."""
    for _ in range(150):
        connection = connections.enter_context(socket.create_connection(("127.0.0.1", PORT), 120))
        connection.sendall(f"HELLO {token(name)}\n".encode())
        if connection.recv(100).startswith(b"OK "):
            connection.sendall(request)


def check_no_caller_can_shut_out_the_others():
    unfinished = [b"", b"LI", b"SUBMIT 2\nfolder a\n", b"PUT blue/1 0-1 9\nx", b"FETCH red/2\n"]
    for name in ["blue", "ann", "stranger"]:
        for request in unfinished:
            with ExitStack() as connections:
                hog(connections, name, request)
                assert client("red", "send", "small")[0].startswith("red/3 complete ")


server = start_server()
try:
    check_a_link_is_reported_and_the_rest_is_stored()
    server.kill()
    server.wait()

    server = start_server()
    check_the_tree_arrives_whole()
    check_many_teams_at_once()
    check_the_largest_listings()

    server.terminate()
    assert server.wait(30) == 0

    server = start_server(max_files=300)  # That's room for about 120 connections.
    check_no_caller_can_shut_out_the_others()
    server.kill()
    server.wait()

    server = start_server(data="empty")
    check_the_most_submissions()
finally:
    server.kill()
