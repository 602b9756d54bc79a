"""Starts the built server, and talks to it over real sockets."""
import os
import resource
import socket
import subprocess

ADDRESS = ("127.0.0.1", int(os.environ["PORT"]))


def token_of(garage):
    return f"the-secret-token-of-{garage}"


class Server:
    """Runs for the length of a `with` block. Its data stays in the current folder."""

    def __init__(self, garages, max_files=None, memory=None, remove=()):
        self.remove = ["--remove", ",".join(remove)] if remove else []
        self.max_files = max_files
        self.settings = {"STET_MEMORY": memory} if memory else {}
        with open("garages.txt", "w") as file:
            file.writelines(f"{name} 0 {token_of(name)}\n" for name in garages)

    def __enter__(self):
        flags = ["--listen", "%s:%d" % ADDRESS, "--garages", "garages.txt", *self.remove]
        self.process = subprocess.Popen(
            [os.environ["PROGRAM"], *flags],
            env=os.environ | self.settings,
            stdout=subprocess.PIPE,
            preexec_fn=self.limit_files if self.max_files else None,
        )
        assert self.process.stdout.readline().startswith(b"listening on"), "it didn't start"
        return self.process

    def limit_files(self):
        resource.setrlimit(resource.RLIMIT_NOFILE, (self.max_files, self.max_files))

    def __exit__(self, *_):
        self.process.kill()
        self.process.wait()


class Client:
    def __init__(self, garage=None, source="127.0.0.1"):
        self.socket = socket.create_connection(ADDRESS, timeout=120, source_address=(source, 0))
        self.reader = self.socket.makefile(encoding="utf-8")
        if garage:
            assert self.ask(f"LOGIN {token_of(garage)}") == f"OK {garage}"

    def send(self, line):
        self.socket.sendall(f"{line}\n".encode())

    def read(self):
        line = self.reader.readline()
        if not line.endswith("\n"):
            raise ConnectionError("the server closed the connection")
        return line[:-1]

    def ask(self, line):
        self.send(line)
        return self.read()

    def listing(self, line):
        self.send(line)
        lines = []
        while (reply := self.read()) != "OK":
            assert not reply.startswith("ERR"), reply
            lines.append(reply)
        return lines


def stock_garages(garages):
    """Has each garage offer 50 Lada pumps and ask for 50 Volga ones, and returns their clients.

    No ring opens until somebody posts `FITS pump lada volga`, and then thousands do.
    """
    clients = [Client(garage) for garage in garages]
    for client in clients:
        for count in range(50):
            client.send(f"HAVE pump lada : number {count}\nNEED pump volga : number {count}")
        assert all(client.read().startswith("OK") for _ in range(100))
    return clients


class Watcher(Client):
    """Keeps a board of its own, from nothing but what WATCH sends."""

    def __init__(self):
        super().__init__()
        assert self.ask("WATCH") == "OK watching"
        self.lines_by_id = {}
        self.fresh_starts = 0

    def follow_until(self, ending):
        """Applies the news, up to the first line that ends this way, and returns the board."""
        while True:
            line = self.read().removeprefix("* ")
            match line.split(" "):
                case ["BOARD"]:
                    self.lines_by_id.clear()
                    self.fresh_starts += 1
                case ["HAVE" | "NEED" | "FITS" | "NOFIT" | "RING", number, *_]:
                    assert number not in self.lines_by_id, line
                    self.lines_by_id[number] = [line]
                case ["EDITED", _, number, *_]:
                    [_] = self.lines_by_id[number]
                    self.lines_by_id[number] = [line.removeprefix("EDITED ")]
                case ["ACCEPTED", number, _]:
                    self.lines_by_id[number].append(line)
                case ["GONE", number, *_]:
                    del self.lines_by_id[number]
                case other:
                    assert other[0] in ("SWAP", "LIVE"), line
            if line.endswith(ending):
                return sorted(line for lines in self.lines_by_id.values() for line in lines)
