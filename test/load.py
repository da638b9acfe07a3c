#!/usr/bin/env python3
"""Runs the largest boards through the built server, and times it while its cores are full."""
import itertools
import os
import random
import socket
import statistics
import subprocess
import time

SIDE = 64
MAX_BUDGET = 1_000_000_000
CORES = 2  # With few cores, the searches outnumber them on any machine.
PORT = int(os.environ["PORT"])

# A busy editor has this many searches. It isn't a limit, just so many more than the cores that a
# question which waited behind them all would be plainly late.
BUSY_SEARCHES = 32
LAST_TAG = f"s{BUSY_SEARCHES - 1}"


class Editor:
    def __init__(self):
        self.socket = socket.create_connection(("127.0.0.1", PORT), timeout=60)
        self.lines = self.socket.makefile()

    def send(self, line):
        self.socket.sendall(f"{line}\n".encode())

    def read_until(self, start):
        """Returns the lines that arrive, up to the first that begins with `start`."""
        lines = []
        while not lines or not lines[-1].startswith(start):
            line = self.lines.readline()
            assert line and not line.startswith("error"), line
            lines.append(line.strip())
        return lines

    def ask(self, line, start):
        self.send(line)
        return self.read_until(start)[-1]

    def finish_sending(self):
        self.socket.shutdown(socket.SHUT_WR)

    def close(self):
        self.lines.close()
        self.socket.close()


def drawing(rows):
    return "/".join("".join(row) for row in rows)


def corridor(bands=21):
    """A board that's one winding corridor, and the moves that get through it."""
    legs = []
    for band in range(bands):
        along = "RL"[band % 2]
        legs += [("D", 1), (along, 2), ("U", 1), (along, 2)] * 15 + [(along, 2), ("D", 3)]

    rows = [["#"] * SIDE for _ in range(SIDE)]
    x, y, moves = 0, 0, ""
    for letter, length in legs:
        for _ in range(length):
            x += (letter == "R") - (letter == "L")
            y += (letter == "D") - (letter == "U")
            rows[y][x] = ","
        if not moves.endswith(letter):
            moves += letter
    rows[0][0], rows[y][x] = "S", "G"
    return drawing(rows), moves


def there_and_back():
    """The corridor on ice that can be crossed twice, the moves through it, and the moves back."""
    board, there = corridor()
    return board.replace(",", "."), there, there[::-1].translate(str.maketrans("UDLR", "DURL"))


def corridor_to_a_ladder():
    """A corridor that ends in five rungs with two ways over each, and its 32 shortest solutions."""
    board, moves = corridor(bands=20)
    rows = [list(row) for row in board.split("/")[:-4]]
    rows += [list((row * 6).ljust(SIDE, "#")) for row in ["...##", ".#...", ".##.#", "....#"]]
    rows[-3][29] = "G"
    ways = itertools.product(["URDR", "DRUR"], repeat=5)
    return drawing(rows), [moves + "RUR" + "".join(way) for way in ways]


def trap():
    """An open rink with countless routes, which cross a cracked row and then have to slide along it."""
    rng = random.Random(1)
    rows = [["#" if rng.random() < 0.15 else "." for _ in range(SIDE)] for _ in range(SIDE - 4)]
    rows[30][30] = "S"
    rows += [left + ice * (SIDE - 2) + right for left, ice, right in ["...", "#.#", ".,G", "..#"]]
    return drawing(rows)


def garden():
    """A board that takes a few milliseconds to prune."""
    rows = """
        ...#.#,....#., .,,#,..,...#.# #.......,..... ......#.#...#. S.#......#....
        ...#.......##, ,,.#.###.#..#. .#.,...#..#... #..###..##,.,, ###..,,.....#,
        #..###...,.,.# ..,#.,..,#..., .#..#.#...#,., ,##,#,#.#..G#.
    """
    return drawing(rows.split())


def pipe_in(commands):
    editor = Editor()
    editor.send(commands)
    editor.finish_sending()
    lines = editor.lines.read().splitlines()
    editor.close()
    return lines


def start_crowd(editor_count, board, search="solve", budget=MAX_BUDGET):
    """Returns busy editors, once each has drawn the board as b and started its searches of it."""
    crowd = [Editor() for _ in range(editor_count)]
    for editor in crowd:
        editor.ask(f"board b {board}", "ok")
    for editor in crowd:
        editor.send("\n".join(f"{search} s{number} b {budget}" for number in range(BUSY_SEARCHES)))
    for editor in crowd:
        editor.read_until(f"started {LAST_TAG} ")
    return crowd


def cancel_searches(editor):
    """Drops a busy editor's board, and expects that none of its searches had ended."""
    editor.send("drop b")
    assert all(editor.read_until("done")[-1].endswith(" 1 canceled") for _ in range(BUSY_SEARCHES))


def check_the_longest_solution():
    board, moves = corridor()
    editor = Editor()
    editor.send(f"board b {board}")
    assert editor.ask("solve s b", "done") == f"done s 1 shortest {len(moves)} {moves}"
    assert editor.ask(f"hint h b {moves[:-2]}", "done") == f"done h 1 hint {moves[-2]} 2"

    tally = editor.ask("rocks r b 100000", "done").split()
    assert tally[3] == "rocks" and sum(map(int, tally[4:])) == board.count("#"), tally
    editor.close()


def check_the_longest_way_back():
    board, there, back = there_and_back()
    assert pipe_in(f"board b {board}\nhint h b {there}{back}")[2:] == [
        "started h 1",
        f"done h 1 back {len(back)} solved",
    ]

    # With the goal walled in, it has to go all the way back.
    broken = board[:-SIDE] + "G" + board[1 - SIDE :].replace("G", ".")
    assert pipe_in(f"board b {broken}\nhint h b {there}{back}")[-1] == "done h 1 impossible"


def check_the_longest_list_and_its_prune():
    board, solutions = corridor_to_a_ladder()
    listing = [f"solution s 1 {moves}" for moves in solutions]
    listing.append(f"done s 1 solutions {len(solutions[0])} 32 all")
    assert pipe_in(f"board b {board}\nsolutions s b")[-33:] == listing

    *counts, pruned = pipe_in(f"board b {board}\nprune s b 20000")[-1].split()[4:]
    cleared, needed, undecided = map(int, counts)
    changes = [(old, new) for old, new in zip(board, pruned) if old != new]
    assert cleared > 0 and changes == [("#", ".")] * cleared, counts
    assert needed + undecided == pruned.count("#"), counts
    assert pipe_in(f"board b {pruned}\nsolutions s b")[-33:] == listing


def check_that_prunes_hold_up_nobody(server):
    [editor] = start_crowd(1, corridor_to_a_ladder()[0], "prune")
    tags_in_trials = set()
    while len(tags_in_trials) < BUSY_SEARCHES:
        lines = editor.read_until("trial")
        assert not any(line.startswith("done") for line in lines), lines
        tags_in_trials.add(lines[-1].split()[1])

    # Each of those prunes takes seconds, even with a core to itself.
    for asker in [editor, Editor()]:
        asker.send("board small S##G/....")
        assert asker.ask("prune q small", "done") == "done q 1 pruned 1 1 0 S.#G/...."
    cancel_searches(editor)
    check_that_the_searches_stopped(server)
    editor.close()


def check_a_full_connection():
    board, moves = corridor()
    editor = Editor()
    for number in range(256):
        editor.ask(f"board b{number} {board}", "ok")

    editor.send("\n".join(f"watch solve s{number} b0" for number in range(256)))
    for _ in range(256):
        assert editor.read_until("done")[-1].endswith(f" 1 shortest {len(moves)} {moves}")

    # A brush stroke sends a burst of edits, which leave the board as it was.
    editor.send("\n".join(f"edit b0 1 0 {'~#'[number % 2]}" for number in range(200)))
    editor.read_until("ok 201")
    endings = []
    while len(endings) < 256:
        ending = editor.read_until("done")[-1]
        if ending.split()[2:] != ["200", "outdated"]:
            endings.append(ending)
    assert all(ending.endswith(f" 201 shortest {len(moves)} {moves}") for ending in endings)
    editor.close()


def check_that_a_script_gets_its_answers():
    expected = ["ok 1", "ok", "started s 1", "depth s 1 3", "done s 1 shortest 4 DRUL"]
    for _ in range(200):
        assert pipe_in("board pond #S#/G../#..\nsolve s pond") == expected

    commands = f"board b {trap()}\nrocks r b 100000"
    editor = Editor()
    editor.send(commands)
    assert pipe_in(commands) == editor.read_until("done")
    editor.close()

    board, moves = corridor()
    boards = [f"board b{number} {board}" for number in range(256)]
    lines = pipe_in("\n".join(boards + [f"watch solve s{number} b0" for number in range(256)]))
    endings = [f"done s{number} 1 shortest {len(moves)} {moves}" for number in range(256)]
    assert sorted(line for line in lines if line.startswith("done ")) == sorted(endings)


def check_that_a_whole_pack_is_answered():
    """Each of 256 boards has a search, of any kind, and they're all under way at once."""
    rng = random.Random(1)
    searches = ["solve s{0} b{0}", "hint s{0} b{0} -", "solutions s{0} b{0}", "prune s{0} b{0}"]
    hard = [(trap(), f"{rng.choice(searches)} 300000") for _ in range(256)]
    corner = [row[:20] for row in trap().split("/")[:19]] + ["S" + "." * 18 + "G"]
    rocks = [(drawing(corner), "rocks s{0} b{0}")] * 256
    for pack in [[(corridor()[0], searches[0])] * 256, hard, rocks]:
        commands = [f"board b{n} {board}\n{search.format(n)}" for n, (board, search) in enumerate(pack)]
        lines = [line.split() for line in pipe_in("\n".join(commands))]
        unanswered = [words for words in lines if words[0] == "error" or words[-1] == "failed"]
        assert not unanswered, f"{len(unanswered)} of 256 got a line such as {unanswered[0]}"
        tags = sorted(words[1] for words in lines if words[0] == "done")
        assert tags == sorted(f"s{number}" for number in range(256)), tags


def check_a_busy_server():
    editors = start_crowd(3, trap())

    # Each of those searches takes about half a minute, even with a core to itself.
    started = time.monotonic()
    for editor in editors + [Editor()]:
        editor.send("board small #S#/G../#..")
        assert editor.ask("hint h small D", "done") == "done h 1 hint R 3"
    assert time.monotonic() - started < 10

    # A search that takes several turns still gets its share of the cores.
    assert editors[0].ask("solve s b 500000", "done").startswith("done s 1 undecided ")
    assert time.monotonic() - started < 40

    for editor in editors[:2]:
        editor.send(f"edit b {SIDE - 2} {SIDE - 2} ~")
        endings = [editor.read_until("done")[-1].split()[2:] for _ in range(2 * BUSY_SEARCHES)]
        assert endings[:BUSY_SEARCHES] == [["1", "outdated"]] * BUSY_SEARCHES, endings
        assert endings[BUSY_SEARCHES:] == [["2", "impossible"]] * BUSY_SEARCHES, endings
    editors[2].close()


def check_that_a_crowd_holds_up_nobody(editor_count, budget, question, ending):
    """A newcomer's question is answered before half of the busy editors' searches have ended."""
    newcomer = Editor()
    newcomer.ask(f"board b {trap()}", "ok")
    crowd = start_crowd(editor_count, trap(), budget=budget)

    assert newcomer.ask(question, "done").startswith(f"done q 1 {ending}")
    for editor in crowd:
        editor.send("drop b\nboard b SG")
    lines = [line for editor in crowd for line in editor.read_until("ok 1")]
    unfinished = sum(line.endswith(" canceled") for line in lines)
    half = editor_count * BUSY_SEARCHES // 2
    assert unfinished > half, f"`{question}` outlasted all but {unfinished} searches"
    for editor in [newcomer] + crowd:
        editor.close()


def check_that_editors_share_the_cores():
    check_that_a_crowd_holds_up_nobody(1, 5_000_000, "rocks q b 1000", "rocks")

    # Each question is at most a sixteenth of what one editor in the crowd asks for. The largest
    # crowd's searches all end in a turn or two.
    for editor_count, budget in [(50, 80_000), (8, 500_000), (1, 5_000_000)]:
        for question in ["hint q b - 1000", f"solve q b {2 * budget}"]:
            check_that_a_crowd_holds_up_nobody(editor_count, budget, question, "undecided")


def check_that_short_searches_pass_their_editors_long_ones():
    board, there, back = there_and_back()
    quiet, crowd = Editor(), start_crowd(10, trap())
    for editor in [quiet, crowd[0]]:
        editor.send(f"board q {garden()}\nboard c {board}")
    for editor in crowd:
        editor.read_until(f"depth {LAST_TAG} 1 19")

    def time_taken(editor, question, ending):
        started = time.monotonic()
        assert editor.ask(question, "done").startswith(f"done q 1 {ending}")
        return time.monotonic() - started

    prune, hint = ("prune q q", "pruned 43 8 0 "), (f"hint q c {there}{back[:20]}", "back 20 solved")
    for search in [prune, hint]:
        alone, busy = [
            statistics.median(time_taken(editor, *search) for _ in range(5))
            for editor in [quiet, crowd[0]]
        ]
        # The first limit is for a machine that's otherwise idle, and the second for a slow or busy one.
        assert busy < max(0.1, 4 * alone), f"`{search[1]}` took {busy:.3f} s, and {alone:.3f} s alone"

    crowd[0].read_until("depth")  # The long searches go on.
    for editor in crowd:
        cancel_searches(editor)
    for editor in [quiet] + crowd:
        editor.close()


def busy_helper_threads(server):
    """Counts those that are running or ready to run, so other load on the machine hides none."""
    count = 0
    for thread in set(os.listdir(f"/proc/{server.pid}/task")) - {str(server.pid)}:
        with open(f"/proc/{server.pid}/task/{thread}/stat") as stat:
            count += stat.read().split()[2] == "R"
    return count


def check_that_one_editor_can_use_every_core(server):
    if not os.path.exists("/proc/self/task") or len(os.sched_getaffinity(0)) < CORES:
        return
    editor = Editor()
    editor.send(f"board b {trap()}")
    for number in range(CORES):
        editor.ask(f"solve s{number} b {MAX_BUDGET}", f"depth s{number} 1 20")

    samples = []
    for _ in range(200):
        time.sleep(0.005)
        samples.append(busy_helper_threads(server))
    side_by_side = sum(count >= CORES for count in samples)
    assert side_by_side >= 50, f"every core had a turn in only {side_by_side} of 200 samples"
    editor.ask("drop b", "ok")
    editor.close()


def check_that_the_searches_stopped(server):
    def cpu_seconds():
        with open(f"/proc/{server.pid}/stat") as stat:
            return sum(map(int, stat.read().split()[13:15])) / os.sysconf("SC_CLK_TCK")

    if not os.path.exists("/proc/self/stat"):
        return
    for _ in range(10):
        before = cpu_seconds()
        time.sleep(0.5)
        if cpu_seconds() - before < 0.03:
            return
    raise AssertionError("searches that nobody wants are still running")


def check_that_a_search_stops_while_its_editor_stays(server):
    editor = Editor()
    for command in ["cancel s", "drop b", f"edit b {SIDE - 2} {SIDE - 2} ~"]:
        editor.send(f"board b {trap()}")
        editor.ask(f"solve s b {MAX_BUDGET}", "depth")
        editor.ask(command, "done")
        check_that_the_searches_stopped(server)
    editor.close()


def check_that_a_search_stops_when_its_editor_goes(server):
    editor = Editor()
    editor.send(f"board b {trap()}")
    editor.ask("rocks r b", "rock")
    editor.close()
    check_that_the_searches_stopped(server)


def check_that_one_undelivered_line_is_enough(server):
    # The skater is walled in. Without the first rock it's the trap, so the search goes silent.
    rows = [list(row) for row in trap().replace("S", ".").split("/")]
    rows[0][:2], rows[1] = "S#", "#".ljust(SIDE, ".")
    editor = Editor()
    editor.send(f"board b {drawing(rows)}\nrocks r b {MAX_BUDGET}")
    editor.finish_sending()
    time.sleep(2)
    assert editor.socket.recv(1024, socket.MSG_PEEK).endswith(b"\nbase r 1 impossible\n")

    # Closing with lines unread resets the connection, as a line that comes after the close does.
    editor.close()
    check_that_the_searches_stopped(server)


def check_a_shutdown(server):
    editors = [Editor(), Editor()]
    for editor in editors:
        editor.send(f"board b {trap()}\nsolve s b {MAX_BUDGET}")
    editors[1].finish_sending()
    for editor in editors:
        editor.read_until("depth s 1 20")
    server.terminate()
    for editor in editors:
        assert editor.read_until("bye")[-1] == "bye shutting_down"
        editor.close()
    assert server.wait(10) == 0


def main():
    command = [os.environ["PROGRAM"], "--listen", f"127.0.0.1:{PORT}"]
    environment = {**os.environ, "STET_CORES": str(CORES)}
    server = subprocess.Popen(command, stdout=subprocess.PIPE, env=environment)
    try:
        assert server.stdout.readline().startswith(b"listening on ")
        check_the_longest_solution()
        check_the_longest_way_back()
        check_the_longest_list_and_its_prune()
        check_that_prunes_hold_up_nobody(server)
        check_a_full_connection()
        check_that_a_script_gets_its_answers()
        check_that_a_whole_pack_is_answered()
        check_that_one_editor_can_use_every_core(server)
        check_a_busy_server()
        check_that_editors_share_the_cores()
        check_that_short_searches_pass_their_editors_long_ones()
        check_that_the_searches_stopped(server)
        check_that_a_search_stops_while_its_editor_stays(server)
        check_that_a_search_stops_when_its_editor_goes(server)
        check_that_one_undelivered_line_is_enough(server)
        check_a_shutdown(server)
    finally:
        server.kill()


if __name__ == "__main__":
    main()
