#!/usr/bin/env python3
"""Runs the built server at its limits: 200 operators, 200 machines, 1,000 bundles and 1,000 more
planned, with 28 terminals and 100 displays at once. The test runner sets PROGRAM and PORT."""
import os
import socket
import subprocess
import time
from concurrent.futures import ThreadPoolExecutor

PORT = int(os.environ["PORT"])
TOKEN = "supervisor-token-for-tests"
STATIONS = ["shoulder", "neck", "cuff", "join", "side", "hem", "check"]
STANDARDS = [180, 100, 130, 70, 80, 120, 110]
NAMES = [f"{i:032}" for i in range(200)]
BUNDLES = range(999_999_000, 1_000_000_000)
PLANNED = range(999_998_000, 999_999_000)


class Client:
    def __init__(self):
        self.socket = socket.create_connection(("127.0.0.1", PORT), timeout=60)
        self.input = self.socket.makefile()
        self.run(f"LOGIN supervisor {TOKEN}")

    def read(self):
        lines = []
        for line in self.input:
            assert not line.startswith("ERR"), line
            if line == "OK\n":
                return lines
            lines.append(line.strip())
        raise EOFError("the server closed the connection")

    def run(self, request):
        self.socket.sendall(f"{request}\n".encode())
        return self.read()


def timed(label, work):
    started = time.monotonic()
    result = work()
    print(f"{label}: {time.monotonic() - started:.3f} s")
    return result


def set_up(boss):
    for i, name in enumerate(NAMES):
        boss.run(f"MACHINE {name} {STATIONS[i % 7]}")
        boss.run(f"OPERATOR {name} {' '.join(STATIONS)}")
        boss.run(f"IN {name}")
        boss.run(f"MOVE {name} {name}")
    for bundle in BUNDLES:
        boss.run(f"CUT {bundle} 1")


def sew(first):
    """Takes a bundle down the line with seven operators, one from each station. One of them is
    timed at four times the standard, the fastest that counts. The untimed are taken to match
    those who are timed, which gives the forecast the most to do."""
    terminal, bundle = Client(), BUNDLES[first]
    for at, name in enumerate(NAMES[first : first + 7]):
        terminal.run(f"TAKE {name} {bundle} {bundle}")
        if at == first // 7 % 7:
            time.sleep(3600 / (4 * STANDARDS[at]) + 0.01)
        terminal.run(f"DONE {name} {bundle}")


def watch(display, pieces):
    board = display.run("WATCH")
    deadline = time.monotonic() + 120
    while board[1] != pieces:
        assert time.monotonic() < deadline, board[1]
        board = display.read()


def start_bundles(boss, name, bundles):
    for bundle in bundles:
        boss.run(f"TAKE {name} {bundle}")
        boss.run(f"PUTBACK {name} {bundle}")


def plan(boss, seconds_from_now, gap):
    start = time.strftime("%Y-%m-%dT%H:%M:%SZ", time.gmtime(time.time() + seconds_from_now))
    timed("PLAN", lambda: boss.run(f"PLAN {PLANNED[0]} {PLANNED[-1]} 1 {start} {gap}"))
    return timed("BOARD with a plan", lambda: boss.run("BOARD"))


def check_full_plan(boss, shirts_on_line):
    # Late bundles make the longest board, and expected ones give the forecast the most to do.
    late = ",".join(map(str, PLANNED))
    board = plan(boss, -3600, 0)
    assert f"CUTTING planned=1000 expected=0 shirts=0 next=- late={late}" in board, board
    assert f"OUTPUT shirts={shirts_on_line}" in board, board

    board = plan(boss, 0, 3)
    cutting = "CUTTING planned=1000 expected=1000 shirts=1000 next=0 late=-"
    assert cutting in board and f"OUTPUT shirts={shirts_on_line + 1000}" in board, board
    displays = [Client() for _ in range(100)]
    with ThreadPoolExecutor(100) as pool:
        boards = timed("100 WATCHes", lambda: list(pool.map(lambda it: it.run("WATCH"), displays)))
    assert all(cutting in it for it in boards)


def check_lunch(boss):
    terminals = [Client() for _ in range(20)]

    def send_for_everyone(verb):
        def send(at):
            for name in NAMES[at::20]:
                terminals[at].run(f"{verb} {name}")

        with ThreadPoolExecutor(20) as pool:
            timed(f"200 {verb}s", lambda: list(pool.map(send, range(20))))

    crew = boss.run("CREW")
    send_for_everyone("OUT")
    assert sum("status=away machine=-" in line for line in boss.run("CREW")) == 200
    send_for_everyone("BACK")
    assert boss.run("CREW") == crew


def check_full_line():
    boss = Client()
    timed("1,800 commands", lambda: set_up(boss))

    teams = range(0, 196, 7)
    finished = 3 * len(teams)
    pieces = f"PIECES cut=3000 waiting={3000 - finished} sewing=0 finished={finished} scrapped=0"
    with ThreadPoolExecutor(100 + len(teams)) as pool:
        jobs = [pool.submit(watch, Client(), pieces) for _ in range(100)]
        jobs += [pool.submit(sew, first) for first in teams]
        timed("13 seconds of sewing", lambda: [job.result() for job in jobs])

    board = timed("BOARD", lambda: boss.run("BOARD"))
    assert board[1] == pieces, board[1]
    assert f"OUTPUT shirts={1000 - len(teams)}" in board, board
    assert len(timed("CREW", lambda: boss.run("CREW"))) == 400
    check_full_plan(boss, 1000 - len(teams))
    check_lunch(boss)

    # Removing an operator rewrites each bundle that they've started, which here is the whole line.
    name, left = NAMES[0], [it for at, it in enumerate(BUNDLES) if at not in teams]
    timed(f"{len(left)} spells", lambda: start_bundles(boss, name, left))
    boss.run(f"OUT {name}")
    timed("REMOVE OPERATOR", lambda: boss.run(f"REMOVE OPERATOR {name}"))
    timed("REMOVE MACHINE", lambda: boss.run(f"REMOVE MACHINE {name}"))
    timed("UNPLAN", lambda: boss.run("UNPLAN 1 999999999"))
    board = boss.run("BOARD")
    assert board[1] == pieces, board[1]
    assert "CUTTING planned=0 expected=0 shirts=0 next=- late=-" in board, board


server = subprocess.Popen(
    [os.environ["PROGRAM"], "--listen", f"127.0.0.1:{PORT}"],
    env={**os.environ, "SUPERVISOR_TOKENS": f"sam:{TOKEN}"},
    stdout=subprocess.PIPE,
)
try:
    assert server.stdout.readline().startswith(b"listening")
    check_full_line()
finally:
    server.terminate()
    assert server.wait(30) == 0
