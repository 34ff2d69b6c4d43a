#!/usr/bin/env python3
"""Runs $PROGRAM on a busy four-track line, and checks what it prints.

Usage: large.py [DAYS]. It checks every path for that many days, and leaves its input in large.txt.
With no DAYS it does so for a week, and then compares a month's output with its known digest,
for each kind of line ending. It also checks and times a day of trains that call at stations.
With speed restrictions, it checks four days and times a month.
"""
import bisect
import hashlib
import os
import random
import re
import subprocess
import sys
import time

GAP = 60
STATIONS = 37
BLOCKS = 4  # The first of each station's sections is its platform.
HEADWAY = 270
EXTRAS_A_DAY = 1500
DAY = 24 * 3600
MONTH_DIGEST = "44387e3aca2dd25376bc309029ab86164acdd9a197cf9f098ae27ede3325ad1f"
CALLS_TIME_LIMIT = 30  # seconds, which is about ten times what it needs
RETIMES = 48
RETIMES_TIME_LIMIT = 10  # seconds, which is over ten times what it needs
TRACKS = [(heading, speed) for heading in ("down", "up") for speed in ("slow", "fast")]


def clock(seconds):
    return f"{seconds // 3600:02}:{seconds // 60 % 60:02}:{seconds % 60:02}"


def seconds_of(text):
    hours, minutes, seconds = map(int, text.split(":"))
    return hours * 3600 + minutes * 60 + seconds


class Railway:
    def __init__(self, days, fewest_calls=None, retimes=0):
        self.rng = random.Random(1)
        self.lines = [f"gap {GAP}"]
        self.running, self.platforms, self.links, self.tracks = {}, set(), set(), {}
        self.booked = {}
        self.events = []
        self.lay_track()
        self.book_trains(days)
        if fewest_calls:
            self.request_calls(days, fewest_calls)
        else:
            self.request_extras(days)
        if retimes:
            self.add_retimes(retimes)

    def link(self, heading, sections):
        self.lines.append(f"{heading} {' '.join(sections)}")
        self.links.update(zip(sections, sections[1:]))

    def lay_track(self):
        for heading, speed in TRACKS:
            names = [f"{heading}-{speed}-{i}" for i in range(STATIONS * BLOCKS)]
            self.tracks[heading, speed] = names
            for i, name in enumerate(names):
                self.running[name] = self.rng.randint(20, 40 if speed == "slow" else 30)
                if i % BLOCKS == 0:
                    self.platforms.add(name)
                self.lines.append(f"section {name} {self.running[name]}" + " wait" * (i % BLOCKS == 0))
            self.link(heading, names)
        for heading in ("down", "up"):
            slow, fast = self.tracks[heading, "slow"], self.tracks[heading, "fast"]
            for i in range(0, len(slow), 3 * BLOCKS):
                self.link(heading, [slow[i], fast[i + 1]])
                self.link(heading, [fast[i], slow[i + 1]])

    def book_trains(self, days):
        for (heading, speed), names in self.tracks.items():
            stops_every = BLOCKS if speed == "slow" else 4 * BLOCKS
            dwells = [0 if i % stops_every else 25 for i in range(len(names))]
            calls = " ".join(f"{name}+{dwell}" if dwell else name for name, dwell in zip(names, dwells))
            for slot in range(0, days * DAY, HEADWAY):
                now = slot + self.rng.randint(0, 100)
                train = f"{heading}-{speed}@{slot}"
                self.lines.append(f"book {train} {clock(now)} {calls}")
                self.booked[train] = stays = []
                for name, dwell in zip(names, dwells):
                    stays.append((name, now, now + self.running[name] + dwell))
                    now = stays[-1][2]

    def request_extras(self, days):
        to_cancel = self.rng.sample(sorted(self.booked), len(self.booked) // 10)
        for i in range(days * EXTRAS_A_DAY):
            if i % 10 == 0 and to_cancel:
                self.events.append(("cancel", to_cancel.pop()))
                self.lines.append(f"cancel {self.events[-1][1]}")
            names = self.tracks[self.rng.choice(TRACKS)]
            start, end = (names[BLOCKS * at] for at in sorted(self.rng.sample(range(STATIONS), 2)))
            ready = self.rng.randrange(days * DAY)
            self.events.append(("extra", f"x{i}", [([start], 0), ([end], 0)], ready))
            self.lines.append(f"extra x{i} {clock(ready)} {start} {end}")

    def request_calls(self, days, fewest_calls):
        stations = [[names[BLOCKS * at] for names in self.tracks.values()] for at in range(STATIONS)]
        for at, platforms in enumerate(stations):
            self.lines.append(f"station S{at} {' '.join(platforms)}")
        for i in range(days * EXTRAS_A_DAY):
            chosen = sorted(self.rng.sample(range(STATIONS), self.rng.randint(fewest_calls, STATIONS)))
            calls = [(at, self.rng.choice([0, 20, 30, 45, 120])) for at in chosen]
            ready = self.rng.randrange(days * DAY)
            self.events.append(("extra", f"x{i}", [(stations[at], stop) for at, stop in calls], ready))
            self.lines.append(f"extra x{i} {clock(ready)} " + " ".join(f"S{at}+{stop}" for at, stop in calls))

    def add_retimes(self, count):
        """Spreads them among the requests. Of every three, one floods a section, one gives another a
        new time for good, and one lifts the flood."""
        spacing = len(self.events) // count
        for i in range(count):
            if i % 3 == 0:
                flooded, changed = self.rng.sample(sorted(self.running), 2)
                lines = [(flooded, 240), (changed, self.rng.randint(10, 90)), (flooded, self.running[flooded])]
            section, seconds = lines[i % 3]
            from_end = (count - i) * spacing
            self.events.insert(-from_end, ("retime", section, seconds))
            self.lines.insert(-from_end, f"retime {section} {seconds}")


def read_answers(output):
    answers = []
    for line in output.splitlines():
        if line.startswith(" "):
            times, section = line.split()[:2]
            stop = re.search(r"  stops (\d+) s", line)
            answers[-1][1].append((section, *map(seconds_of, times.split("-")), int(stop[1]) if stop else 0))
        else:
            answers.append((line.split(":")[0], []))
    return answers


def check(railway, output):
    held = {name: [] for name in railway.running}
    for stays in railway.booked.values():
        for section, enters, leaves in stays:
            held[section].append((enters, leaves))

    answers = read_answers(output)
    assert [train for train, _ in answers] == [event[1] for event in railway.events if event[0] != "retime"]
    running, unread = dict(railway.running), iter(answers)
    for event in railway.events:
        if event[0] == "retime":
            running[event[1]] = event[2]
            continue

        train, stays = next(unread)
        if event[0] == "cancel":
            for section, enters, leaves in railway.booked[train]:
                held[section].pop(bisect.bisect_left(held[section], (enters, leaves)))
            continue

        _, _, visits, ready = event
        assert stays[0][0] in visits[0][0] and stays[0][1] >= ready and stays[-1][0] in visits[-1][0], train
        ahead = iter(stays)
        for sections, stop in visits:
            assert any(stay[0] in sections and stay[3] == stop for stay in ahead), (train, sections)
        assert sum(stay[3] for stay in stays) == sum(stop for _, stop in visits), train
        for before, after in zip(stays, stays[1:]):
            assert (before[0], after[0]) in railway.links and before[2] == after[1], train
        for section, enters, leaves, stop in stays:
            wait = leaves - enters - running[section] - stop
            assert wait == 0 or (wait > 0 and section in railway.platforms), (train, section)
            others = held[section]
            at = bisect.bisect_left(others, (enters, leaves))
            assert at == 0 or others[at - 1][1] + GAP <= enters, (train, section)
            assert at == len(others) or leaves + GAP <= others[at][0], (train, section)
            others.insert(at, (enters, leaves))


def run_lines(title, lines, time_limit, ending="\n"):
    with open("large.txt", "w", newline=ending) as file:
        file.write("\n".join(lines) + "\n")

    started = time.monotonic()
    command = [os.environ["PROGRAM"], "large.txt"]
    output = subprocess.run(command, stdout=subprocess.PIPE, check=True, timeout=time_limit).stdout
    print(f"{title} in {time.monotonic() - started:.2f} s")
    return output


def run(days, ending="\n", fewest_calls=None, retimes=0):
    railway = Railway(days, fewest_calls, retimes)
    title = f"{len(railway.booked)} booked trains and {days * EXTRAS_A_DAY} extra ones"
    time_limit = CALLS_TIME_LIMIT if fewest_calls else RETIMES_TIME_LIMIT if retimes else None
    return railway, run_lines(title, railway.lines, time_limit, ending)


def main():
    railway, output = run(int(sys.argv[1]) if len(sys.argv) > 1 else 7)
    check(railway, output.decode())
    if len(sys.argv) == 1:
        for fewest_calls in (2, STATIONS):
            railway, output = run(1, fewest_calls=fewest_calls)
            check(railway, output.decode())

        railway, output = run(4, retimes=RETIMES)
        check(railway, output.decode())
        run(30, retimes=RETIMES)

        # The digest is from the planner that took one line at a time, on one core.
        for ending in ("\r", "\r\n", "\n"):
            assert hashlib.sha256(run(30, ending)[1]).hexdigest() == MONTH_DIGEST, repr(ending)


if __name__ == "__main__":
    main()
