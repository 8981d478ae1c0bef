#!/usr/bin/env python3
"""Sends links, executable files and --skip through the built programs, on a real disk."""
import itertools
import os
import stat
import subprocess
from pathlib import Path

from harness import client, footprint, most_entries, running_server, submit, tree


def write(path, text, mode=0o644):
    Path(path).parent.mkdir(parents=True, exist_ok=True)
    Path(path).write_text(text)
    os.chmod(path, mode)


def check_a_project_runs_as_it_arrives():
    write("app/README", "read me", 0o600)
    write("app/node_modules/vite/cli.js", "#!/bin/sh\necho hi\n", 0o4700)
    os.mkdir("app/node_modules/.bin")
    os.symlink("../vite/cli.js", "app/node_modules/.bin/vite")
    os.symlink("node_modules/", "app/lib")
    os.symlink(b".env\xe9", "app/settings")
    expected = tree("app")

    write(os.fsdecode(b"app/.env\xe9"), "secret")
    os.mkfifo("app/node_modules/pipe")
    sent = client("red", "send", "app", "--skip", b".env\xe9", "--skip", "*/pipe")
    assert sent[0].startswith("red/1 complete ")
    assert sent[1:] == ["  skipped: .env\ufffd", "  skipped: node_modules/pipe"], sent

    # The draft that an earlier fetch left has a link that leads elsewhere.
    write("elsewhere/vite/cli.js", "mine")
    before = tree("elsewhere")
    os.makedirs("inbox/red-1.partial")
    os.symlink(os.path.abspath("elsewhere"), "inbox/red-1.partial/node_modules")

    client("ann", "fetch", "red/1", "--into", "inbox")
    assert tree("inbox/red-1") == expected and tree("elsewhere") == before
    assert subprocess.check_output("inbox/red-1/node_modules/.bin/vite") == b"hi\n"
    for path, mode in [("README", 0o644), ("lib/vite/cli.js", 0o755)]:
        assert stat.S_IMODE(os.stat(f"inbox/red-1/{path}").st_mode) == mode


def check_every_short_target():
    """Each link is either named as unsafe, or else arrives exactly and stays inside the tree."""
    names = ["", ".", "..", "d", "top"]
    targets = {"/".join(parts) for n in range(1, 5) for parts in itertools.product(names, repeat=n)}
    os.makedirs("links/d/d")
    for depth, folder in enumerate(["links", "links/d", "links/d/d"]):
        os.symlink("../" * depth or ".", f"{folder}/top")
        for i, target in enumerate(sorted(targets - {""})):
            os.symlink(target, f"{folder}/{i}")

    for row in client("blue", "send", "links", exit_code=1)[1:]:
        os.remove("links/" + row.removeprefix("  unsafe_link: "))

    client("blue", "send", "links")
    client("ann", "fetch", "blue/2", "--into", "inbox")
    fetched = tree("inbox/blue-2")
    assert fetched == tree("links") and len(fetched) > 500
    top = Path("inbox/blue-2").resolve()
    assert all((top / path).resolve().is_relative_to(top) for path in fetched)


def open_deep_folder(root, create=False):
    """Its path below root has 4,091 bytes, so with root's it's too long to open at once."""
    folder = os.open(root, os.O_RDONLY)
    for name in ["%" * 255] * 15 + ["%" * 251]:
        if create:
            os.mkdir(name, dir_fd=folder)
        parent, folder = folder, os.open(name, os.O_RDONLY, dir_fd=folder)
        os.close(parent)
    return folder


def check_the_most_of_the_longest_links():
    target = "../" * 16 + " " * (4_095 - 3 * 16)
    count = most_entries(4_096, 4_095, taken=16 * footprint(4_096))
    os.mkdir("long")
    folder = open_deep_folder("long", create=True)
    for i in range(count):
        os.symlink(target, f"{i:04}", dir_fd=folder)

    client("team0", "send", "long", "--repair")
    client("ann", "fetch", "team0/1", "--into", "inbox")
    fetched = open_deep_folder("inbox/team0-1")
    assert [os.readlink(name, dir_fd=fetched) for name in os.listdir(fetched)] == [target] * count


def check_targets_count_toward_the_largest_listing():
    most = most_entries(4, 4_095)
    for team, first in [("team1", "x"), ("team2", "/")]:
        lines = [f"link {i:04} {first}{'x' * 4_094}" for i in range(most + 1)]
        assert submit(team, lines[:-1]) == f"OK {team}/1"
        assert submit(team, lines) == "ERR too_large"


os.umask(0o022)
with running_server():
    check_a_project_runs_as_it_arrives()
    check_every_short_target()
    check_the_most_of_the_longest_links()
    check_targets_count_toward_the_largest_listing()
