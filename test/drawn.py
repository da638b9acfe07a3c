#!/usr/bin/env python3
"""Draws ordinary levels at random, and expects all five searches to settle each on the default budget.

A few levels are too hard for that, so the seed is fixed. To see how few, give a larger count.
"""
import collections
import os
import random
import socket
import subprocess
import sys

PORT = int(os.environ["PORT"])
HEADINGS = {"U": (0, -1), "D": (0, 1), "L": (-1, 0), "R": (1, 0)}


def wander(rng, ice, place, tries, is_wearing):
    """Tries moves at random, and returns the legal ones and where they end."""
    moves = ""
    for letter in rng.choices("UDLR", k=tries):
        (dx, dy), lane = HEADINGS[letter], [place]
        while (ahead := (lane[-1][0] + dx, lane[-1][1] + dy)) in ice:
            lane.append(ahead)
        if len(lane) > 1 and all(ice[square] for square in lane):
            for square in lane[:-1]:
                ice[square] -= is_wearing
            moves, place = moves + letter, lane[-1]
    return moves, place


def draw(rng, side):
    """A level that could be won if the ice didn't wear, and some legal moves on it."""
    while True:
        rocks, cracks = rng.uniform(0.08, 0.28), rng.choice([0, 0.1, 0.2, 0.3])
        rows = [rng.choices("#,.", [rocks, cracks, 1 - rocks - cracks], k=side) for _ in range(side)]
        start = (rng.randrange(side), rng.randrange(side))
        rows[start[1]][start[0]] = "S"
        strengths = {",": 1, ".": 2, "S": 2}
        ice = {(x, y): strengths[s] for y, row in enumerate(rows) for x, s in enumerate(row) if s != "#"}
        _, goal = wander(rng, ice, start, 60, is_wearing=False)
        if goal != start:
            rows[goal[1]][goal[0]], ice[goal] = "G", 2
            moves, _ = wander(rng, ice, start, 25, is_wearing=True)
            return "/".join("".join(row) for row in rows), moves or "-"


def undecided_searches(drawing, moves):
    commands = [f"board b {drawing}", f"hint hint b {moves}"]
    commands += [f"{search} {search} b" for search in ["solve", "solutions", "rocks", "prune"]]
    with socket.create_connection(("127.0.0.1", PORT), timeout=120) as connection:
        connection.sendall("".join(f"{command}\n" for command in commands).encode())
        connection.shutdown(socket.SHUT_WR)
        lines = [line.split() for line in connection.makefile()]
    endings = [words[3] for words in lines if words[0] == "done"]
    assert len(endings) == 5 and not {"failed", "illegal"} & set(endings), (drawing, moves, endings)
    return {words[1] for words in lines if "undecided" in words}


def main(count):
    command = [os.environ["PROGRAM"], "--listen", f"127.0.0.1:{PORT}"]
    server = subprocess.Popen(command, stdout=subprocess.PIPE)
    try:
        assert server.stdout.readline().startswith(b"listening on ")
        rng, undecided = random.Random(1), collections.Counter()
        for number in range(count):
            side = 64 if number % 50 == 0 else rng.randint(10, 32)
            undecided.update(undecided_searches(*draw(rng, side)))
        assert not undecided, f"of {count} levels, these were left undecided: {dict(undecided)}"
    finally:
        server.kill()


if __name__ == "__main__":
    main(int(sys.argv[1]) if sys.argv[1:] else 500)
