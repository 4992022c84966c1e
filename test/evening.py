#!/usr/bin/env python3
"""Has players come and go on the built server: more of them than a room remembers, and one who is
dismissed while still typing, which a real socket could turn into a reset that loses the goodbye."""
import os
import re
import socket
import subprocess
import threading

PORT = int(os.environ["PORT"])


class Player:
    def __init__(self, name, room):
        self.socket = socket.create_connection(("127.0.0.1", PORT), timeout=30)
        self.lines = self.socket.makefile()
        self.ask(f"join {name} {room}", f"{name} joins.")

    def ask(self, command, *last_lines):
        """Returns the lines that arrive, up to one that begins like any of `last_lines`."""
        self.socket.sendall(f"{command}\n".encode())
        lines = []
        while not lines or not lines[-1].startswith(last_lines):
            lines.append(self.lines.readline())
            assert lines[-1], lines
        return lines

    def totals(self):
        line = self.ask("look", "Type `start`")[-2]
        return {name: int(total) for name, total in re.findall(r"(\w+) (\d+)", line)}


def more_names_than_a_room_remembers():
    ann = Player("Ann", "crowd")
    answers = {"Type `play": "play 1", "Type `name": "name red"}
    scored, walkthrough = {}, None
    for game in range(21):
        names = [f"Bot{5 * game + number:013}" for number in range(5)]
        for name in names:
            ann.ask(f"bot {name} easy", f"{name} joins.")
        prompt = ann.ask("start", *answers)[-1]
        if walkthrough:
            assert ann.ask("walkthrough", "Type `walkthrough") == [f"From game {game}:\n"] + walkthrough
        while not prompt.startswith("Type `start`"):
            prompt = ann.ask(answers[prompt[:10]], "Type `start`", *answers)[-1]
        walkthrough = ann.ask("walkthrough", "Type `walkthrough")
        totals = ann.totals()
        for name in names:
            assert totals[name] > 0
            scored[name] = totals[name]
            ann.ask(f"dismiss {name}", f"{name} leaves.")

    for number, name in enumerate(scored):
        ann.ask(f"bot {name} easy", f"{name} joins.")
        assert ann.totals()[name] == (0 if number < 5 else scored[name]), name
        ann.ask(f"dismiss {name}", f"{name} leaves.")


def dismissed_while_typing():
    ann = Player("Ann", "flood")
    for _ in range(20):
        cy = Player("Cy", "flood")
        typist = threading.Thread(target=cy.socket.sendall, args=[b"join eve flood\n" * 5000])
        typist.start()
        assert cy.lines.readline() == "You're already in room flood.\n"
        assert ann.ask("dismiss cy", "Cy leaves.") == ["Cy joins. In room flood: Ann, Cy.\n", "Cy leaves.\n"]
        *refusals, last = cy.lines.readlines()
        assert set(refusals) <= {"You're already in room flood.\n"}
        assert last == "Ann has dismissed you. Goodbye.\n"
        typist.join()
        assert ann.ask("look", "In room") == ["In room flood: Ann.\n"]


def main():
    server = subprocess.Popen([os.environ["PROGRAM"], "--listen", f"127.0.0.1:{PORT}"], stdout=subprocess.PIPE)
    try:
        assert server.stdout.readline().startswith(b"listening on")
        more_names_than_a_room_remembers()
        dismissed_while_typing()
    finally:
        server.terminate()
    assert server.wait(10) == 0


main()
