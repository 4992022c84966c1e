#!/usr/bin/env python3
"""Plays many games at once against the built server, over real sockets.

Each bot is a perfect logician that has only the words it was sent. It works out for itself who
should be called at each ring of the bell, and what its own color is. So this checks the wording of
the cards and the bells, as well as the logic behind them. These bots join as people do, and
some rooms have the server's own computer players as well. They pass on none, half or all of their
turns, depending on the room.
"""
import asyncio
import itertools
import os
import random
import re
import subprocess
import sys
import time
from collections import Counter

COLORS = ["red", "green", "blue"]
NAMES = ["Ann", "Bo", "Cy", "Di", "Ed", "Flo"]
ROOMS = int(sys.argv[1]) if len(sys.argv) > 1 else 40
GAMES_PER_ROOM = 2


def color_of(world, name):
    return world[NAMES.index(name)]


MEANINGS = {
    r"At least one of us is (\w+)": lambda w, c: c in w,
    r"None of us is (\w+)": lambda w, c: c not in w,
    r"At least (\d) of us are (\w+)": lambda w, n, c: w.count(c) >= int(n),
    r"Fewer than (\d) of us are (\w+)": lambda w, n, c: w.count(c) < int(n),
    r"The number of (\w+) marks is exactly (\d)": lambda w, c, n: w.count(c) == int(n),
    r"The number of (\w+) marks is not (\d)": lambda w, c, n: w.count(c) != int(n),
    r"There are more (\w+) marks than (\w+)": lambda w, c, d: w.count(c) > w.count(d),
    r"There are at least as many (\w+) marks as (\w+)": lambda w, c, d: w.count(c) >= w.count(d),
    r"All three colors are worn": lambda w: len(set(w)) == 3,
    r"At least one color isn't worn": lambda w: len(set(w)) < 3,
    r"At least one of (\w+) and (\w+) is (\w+)": lambda w, a, b, c: c in (color_of(w, a), color_of(w, b)),
    r"Neither (\w+) nor (\w+) is (\w+)": lambda w, a, b, c: c not in (color_of(w, a), color_of(w, b)),
    r"(\w+) and (\w+) wear the same color": lambda w, a, b: color_of(w, a) == color_of(w, b),
    r"(\w+) and (\w+) wear different colors": lambda w, a, b: color_of(w, a) != color_of(w, b),
    r"Someone else wears (\w+)'s color": lambda w, a: w.count(color_of(w, a)) > 1,
    r"Nobody else wears (\w+)'s color": lambda w, a: w.count(color_of(w, a)) == 1,
}


def where_true(worlds, statement):
    [(meaning, parts)] = [
        (meaning, match.groups())
        for pattern, meaning in MEANINGS.items()
        if (match := re.fullmatch(pattern + r"\.", statement))
    ]
    return [world for world in worlds if meaning(world, *parts)]


def view(world, seat):
    return world[:seat] + (None,) + world[seat + 1:]


def where_uncertain(worlds, names):
    """Keeps the worlds in which these players, and no others, couldn't be certain."""
    views = Counter(view(world, seat) for world in worlds for seat in range(len(world)))
    return [w for w in worlds if names == {NAMES[s] for s in range(len(w)) if views[view(w, s)] > 1}]


def where_shown(worlds, shown):
    return [w for w in worlds if all(color_of(w, name) == shown[name] for name in shown)]


def check_hand(hand, worlds, seen):
    """Whatever color I wear, each card shows one true side. No side is shown that can't be true,
    and no card is held whose true side is already public."""
    assert 1 <= len(hand) <= 3
    mine = [tuple(mark or color for mark in seen) for color in COLORS]
    for sides in hand:
        assert sorted(world for side in sides for world in where_true(mine, side)) == sorted(mine), sides
        assert all(where_true(mine, side) for side in sides), sides
        assert len(worlds) == 1 or 0 < len(where_true(worlds, sides[0])) < len(worlds), sides


def names_in(text):
    return set(re.findall(r"\w+", text)) & set(NAMES)


def scores_in(line):
    return [(name, int(points)) for name, points in re.findall(r"(\w+) (\d+)", line)]


async def play_game(reader, writer, seat, players, people, pass_rate):
    """Returns everyone's points, and the running totals in the order that the server gives them."""
    me = NAMES[seat]
    worlds = list(itertools.product(COLORS, repeat=players))
    in_the_dark = set(NAMES[:players])
    seen = stake = None
    hand, chosen, shown, points = [], None, {}, {}
    rounds, idle_passes, is_after_pass = 0, 0, False

    def play_a_card():
        number = random.randint(1, len(hand))
        writer.write(f"play {number}\n".encode())
        return hand[number - 1]

    while True:
        line = (await reader.readuntil()).decode().rstrip("\n")
        if line.startswith("Round "):
            rounds += 1
            assert line.startswith(f"Round {rounds}. "), line
            is_after_pass = line.endswith(" passes.")

        if line.startswith("You see: "):
            marks = dict(re.findall(r"(\w+) is (\w+)", line))
            assert me not in marks
            seen = tuple(marks.get(name) for name in NAMES[:players])
        elif line.startswith("Your cards"):
            hand = []
        elif line.startswith(f"  {len(hand) + 1}. "):
            hand.append([line[5:]])
        elif line.startswith("     or: "):
            hand[-1].append(line[9:])
        elif said := re.fullmatch(r'Round \d+\. (\w+) says: "(.*)"', line):
            assert said[1] != me or said[2] in chosen, (line, chosen)
            worlds = where_true(worlds, said[2])
        elif passed := re.fullmatch(r"Round \d+\. (\w+) passes\.", line):
            assert passed[1] in NAMES[:people] and idle_passes < players, line
            assert passed[1] != me or not chosen, line
        elif line.startswith("The bell rings."):
            called, _, rest = line.partition("Still in the dark")
            assert names_in(called) == in_the_dark - names_in(rest), line
            in_the_dark = names_in(rest)
            mine = [world[seat] for world in worlds if view(world, seat) == seen]
            assert (len(mine) == 1) == (me not in in_the_dark), (line, me, mine)
            before, worlds = worlds, where_uncertain(worlds, in_the_dark)
            is_idle = not names_in(called) and where_shown(worlds, shown) == where_shown(before, shown)
            idle_passes = idle_passes + 1 if is_after_pass and is_idle else 0
            stake = 1 + len(in_the_dark)
        elif line.startswith("Type `play NUMBER`"):
            assert me in in_the_dark
            assert line == "Type `play NUMBER`" + (", or `pass`." if idle_passes < players else "."), line
            check_hand(hand, where_shown(worlds, shown), seen)
            if random.random() < pass_rate:
                chosen = []
                writer.write(b"pass\n")
            else:
                chosen = play_a_card()
        elif line.startswith("Another pass would tell nobody anything."):
            assert idle_passes == players
            chosen = play_a_card()
        elif line.startswith("Type `name COLOR`"):
            [color] = mine
            writer.write(f"name {color}\n".encode())
        elif line.startswith("Waiting for "):
            assert names_in(line) <= set(NAMES[:people]), line
        elif " names " in line:
            name, color, won = re.match(r"(\w+) names (\w+), and scores (\d) point", line).groups()
            assert name not in points and int(won) == stake, line
            shown[name], points[name] = color, stake
        elif line.startswith("The marks were: "):
            truth = tuple(re.findall(r" (red|green|blue)", line))
            assert truth in worlds and view(truth, seat) == seen, line
        elif line.startswith("Game over. "):
            assert names_in(line) == {name for name in points if points[name] == max(points.values())}, line
        elif line.startswith("Points: "):
            assert dict(scores_in(line)) == points, line
        elif line.startswith("Running totals: "):
            assert len(points) == players and not in_the_dark
            return points, scores_in(line)


async def play_room(port, room, players, levels=()):
    """The last seats go to computer players of these levels."""
    people = players - len(levels)
    clients = []
    for name in NAMES[:people]:
        reader, writer = await asyncio.open_connection("127.0.0.1", port)
        writer.write(f"join {name} room{room}\r\n".encode())
        await reader.readuntil(f"{name} joins.".encode())
        clients.append((reader, writer))

    for name, level in zip(NAMES[people:], levels):
        clients[0][1].write(f"bot {name} {level}\n".encode())

    totals = Counter()
    for _ in range(GAMES_PER_ROOM):
        clients[0][1].write(b"start\n")
        games = [play_game(*client, seat, players, people, room % 3 / 2) for seat, client in enumerate(clients)]
        [(points, ranking), *others] = await asyncio.gather(*games)
        assert all(other == (points, ranking) for other in others)
        totals.update(points)
        assert dict(ranking) == totals
        assert [total for _, total in ranking] == sorted(totals.values(), reverse=True), ranking

    for _, writer in clients:
        writer.close()


async def play_rooms(port):
    rooms = [play_room(port, room, 3 + room % 4) for room in range(ROOMS)]
    for room in range(ROOMS):
        players = 3 + room % 4
        levels = random.choices(["easy", "sharp"], k=random.randrange(1, players))
        rooms.append(play_room(port, ROOMS + room, players, levels))
    await asyncio.wait_for(asyncio.gather(*rooms), 120)


async def slowest_reply_among_five_computers(port):
    """Ann is the only person. Her last move in each game has the others finish it."""
    reader, writer = await asyncio.open_connection("127.0.0.1", port)
    writer.write(("join ann alone\n" + "".join(f"bot {name} sharp\n" for name in NAMES[1:])).encode())
    answers = {b"Type `play": b"play 1\n", b"Type `name": b"name red\n", b"Type `start": b"start\n"}
    answer, games, slowest = b"start\n", 0, 0
    while games < 30:
        began = time.monotonic()
        writer.write(answer)
        answer = None
        while not answer:
            line = await reader.readuntil()
            answer = next((answers[prompt] for prompt in answers if line.startswith(prompt)), None)
        slowest = max(slowest, time.monotonic() - began)
        games += answer == b"start\n"
    writer.close()
    return slowest


def main():
    port = int(os.environ["PORT"])
    command = [os.environ["PROGRAM"], "--listen", f"127.0.0.1:{port}"]
    server = subprocess.Popen(command, stdout=subprocess.PIPE)
    try:
        assert server.stdout.readline().startswith(b"listening on")
        began = time.monotonic()
        asyncio.run(play_rooms(port))
        print(f"played {2 * ROOMS * GAMES_PER_ROOM} games in {time.monotonic() - began:.1f} s")
        slowest = asyncio.run(asyncio.wait_for(slowest_reply_among_five_computers(port), 120))
        print(f"five sharp computer players took {slowest * 1000:.0f} ms at most")
        assert slowest < 0.5
    finally:
        server.terminate()
    assert server.wait(10) == 0


main()
