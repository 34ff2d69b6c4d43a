#!/usr/bin/env python3
"""Checks and times $PROGRAM where trains are held up for long: by floods over both tracks in the
month of large.py, and by a section that's closed for good.
"""
import hashlib
import os

from large import Railway, clock, run_lines, seconds_of

# By the floods' running time, and whether the requests are in time order. These are from the planner
# that searched every second of a hold-up.
FLOOD_DIGESTS = {
    (240, False): "72055cdaf5b90e9321045d31037214ffe0b5ae39c493272bb0a70c662b57f59a",
    (600, False): "a1130d253fed28b8a92cc4d8be5a2c4c95f36ece8c1f51c7618def435b794da8",
    (3600, False): "25b0773c2812f80ca1952d71e06dda08520430bb6f7eb41490d336503737d324",
    (240, True): "3f9efe0c585e73e9c15719b79f416c32841c26964cec2f784c09dedf9e17830f",
}

# A test's build is slower than the one that ships, so hold-ups are timed against the plain month.
# They may take 10 seconds where that takes 0.8 of CPU time.
HOLD_UP_TIME_FACTOR = 10 / 0.8


def cpu_seconds():
    return os.times().children_user + os.times().children_system


def check_floods(railway, time_limit):
    """Nine floods cover both down tracks, one at a time, each for 2,713 of the month's lines."""
    booked, orders = railway.lines[:-len(railway.events)], railway.lines[-len(railway.events):]
    in_time_order = sorted(orders, key=lambda line: seconds_of(line.split()[2]) if line.startswith("extra") else -1)
    for (seconds, is_in_order), digest in FLOOD_DIGESTS.items():
        lines = list(in_time_order if is_in_order else orders)
        for k in reversed(range(9)):
            flooded = [f"down-fast-{16 * k + 2}", f"down-slow-{16 * k + 2}"]
            start, end = 5426 * k, 5426 * k + 2713
            lines[end:end] = [f"retime {name} {railway.running[name]}" for name in flooded]
            lines[start:start] = [f"retime {name} {seconds}" for name in flooded]
        title = f"floods of {seconds} s" + ", in time order," * is_in_order
        assert hashlib.sha256(run_lines(title, booked + lines, time_limit)).hexdigest() == digest, title


def check_closures(time_limit):
    railway = Railway(0)
    lines = ["book shut 0:00 down-slow-144+4294967000", "extra x 8:00 down-slow-0 down-slow-144"]
    output = run_lines("a closure for good", railway.lines + lines, time_limit)
    assert hashlib.sha256(output).hexdigest() == "d37fd64999fee11c5db58ea9bf42d55b3592c39e5fc3a33e973e46eb4cabbaa0"

    lines = ["gap 60"] + [f"section s{i} 30" + " wait" * (i % 4 == 0) for i in range(21)]
    lines += ["both " + " ".join(f"s{i}" for i in range(21)), "book shut 0:00 s20+4000000000"]
    expected = ""
    for train, first, last, start in [("x", 0, 20, 3999999490), ("y", 16, 20, 4000000060), ("z", 0, 4, 8 * 3600)]:
        lines.append(f"extra {train} 8:00 s{first} s{last}")
        times = [clock(start + 30 * i) for i in range(last - first + 2)]
        expected += f"{train}: starts {times[0]}, arrives {times[-1]}, no waits\n"
        expected += "".join(f"  {times[i]}-{times[i + 1]}  s{first + i}\n" for i in range(last - first + 1))
    assert run_lines("a closure of single track", lines, time_limit).decode() == expected


def main():
    month = Railway(30)
    run_lines("the plain month", month.lines, None)
    time_limit = HOLD_UP_TIME_FACTOR * cpu_seconds()
    print(f"a hold-up may take {time_limit:.0f} s")
    check_floods(month, time_limit)
    check_closures(time_limit)


main()
