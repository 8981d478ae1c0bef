"""What the scripts share. The test runner starts each in an empty folder, and sets PROGRAM, BIN
and PORT.
"""
import os
import random
import resource
import socket
import subprocess
from contextlib import contextmanager
from pathlib import Path

PORT = int(os.environ["PORT"])
ADDRESS = f"127.0.0.1:{PORT}"
CROWD = [f"team{i}" for i in range(12)]

MAX_LISTING = 32 << 20


def footprint(path_size, target_size=0):
    """What an entry of one piece takes of MAX_LISTING, as NOTES.md gives it."""
    return path_size + target_size + 64


def most_entries(path_size, target_size=0, taken=0):
    """How many such entries a listing may have, beside others whose footprints total `taken`."""
    return (MAX_LISTING - taken) // footprint(path_size, target_size)


def token(name):
    return f"{name}-0123456789abcdef"


@contextmanager
def running_server(*options, max_files=None):
    """Gives the server's process, on the folder `data`, and kills it at the end."""

    def limit_files():
        if max_files:
            resource.setrlimit(resource.RLIMIT_NOFILE, (max_files, max_files))

    teams = ",".join(f"{name}:{token(name)}" for name in ["red", "blue", *CROWD])
    server = subprocess.Popen(
        [os.environ["PROGRAM"], "--listen", ADDRESS, "--data", "data", *options],
        env={**os.environ, "TEAMS": teams, "ORGANIZERS": f"ann:{token('ann')}"},
        stdout=subprocess.PIPE,
        preexec_fn=limit_files,
    )
    try:
        assert server.stdout.readline().startswith(b"listening")
        yield server
    finally:
        server.kill()
        server.wait()


def client(name, *arguments, exit_code=0):
    done = subprocess.run(
        [f"{os.environ['BIN']}/client", "--server", ADDRESS, *arguments],
        env={**os.environ, "TOKEN": token(name)},
        capture_output=True,
        text=True,
        timeout=120,
    )
    assert done.returncode == exit_code, done
    return done.stdout.splitlines()


class Session:
    """A connection that has given the name's token. `greeting` is what the server said to that."""

    def __init__(self, name):
        self.connection = socket.create_connection(("127.0.0.1", PORT), timeout=120)
        self.replies = self.connection.makefile()
        self.send(f"HELLO {token(name)}\n")
        self.greeting = self.replies.readline().strip()

    def __enter__(self):
        return self

    def __exit__(self, *_):
        self.replies.close()
        self.connection.close()

    def send(self, text):
        self.connection.sendall(text.encode())

    def ask(self, request, body=""):
        """Returns the reply's first line, and if that's a bare OK, the lines up to END."""
        self.send(f"{request}\n{body}")
        lines = [next(self.replies).strip()]
        while lines[0] == "OK" and lines[-1] != "END":
            lines.append(next(self.replies).strip())
        return lines


def ask(team, request, body=""):
    """Returns the first line of the reply, on a connection of its own."""
    with Session(team) as session:
        assert session.greeting == f"OK team {team}"
        return session.ask(request, body)[0]


def submit(team, lines):
    return ask(team, f"SUBMIT {len(lines)}", "".join(f"{line}\n" for line in lines))


def contents(path):
    """Returns a link's target, a file's bytes and whether it's executable, or None for a folder."""
    if path.is_symlink():
        return os.readlink(path)
    return None if path.is_dir() else (path.read_bytes(), bool(path.stat().st_mode & 0o100))


def tree(root):
    """Maps each path below root to its contents. No link is followed."""
    paths = [Path(at, name) for at, folders, files in os.walk(root) for name in folders + files]
    return {path.relative_to(root): contents(path) for path in paths}


def make_project(root, packages, video_size):
    rng = random.Random(1)
    for package in range(packages):
        folder = Path(root, "node_modules", f"package{package}")
        (folder / "empty").mkdir(parents=True)
        for i in range(100):
            (folder / f"{i}.js").write_bytes(rng.randbytes(7 * i))

    Path(root, "demo.mp4").write_bytes(rng.randbytes(video_size))
    for name in ["my notes 100%.txt", "line\nbreak", "é", "END", os.fsdecode(b"latin\xe9")]:
        Path(root, name).write_text("odd")
