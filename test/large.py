#!/usr/bin/env python3
"""Runs the built program, $PROGRAM, on gearboxes far larger than anyone would draw by hand."""
import os
import random
import re
import subprocess
from fractions import Fraction


def run_program(lines, *options, error=""):
    result = subprocess.run(
        [os.environ["PROGRAM"], *options],
        input="\n".join(lines), capture_output=True, text=True, timeout=60,
    )
    assert result.stderr == error, result.stderr
    return result.returncode, result.stdout


def long_train(stages, is_looped=False):
    """Returns a drawing of a compound train, and each shaft's speed by Python's own fractions."""
    rng = random.Random(1)
    lines, speeds, driver = [], [Fraction(1)], None
    for shaft in range(stages + 1):
        follower, next_driver = rng.randint(10, 40), rng.randint(41, 99)
        if driver:
            speeds.append(-speeds[-1] * driver / follower)
        driver = next_driver

        left, right = (follower, driver) if shaft % 2 else (driver, follower)
        chain = "--" if not is_looped else "10" if shaft in (0, stages) else ":-"
        lines.append(f"{f's{shaft}' if shaft else 'motor':8}-{left}-{right}-{chain}-")
        if shaft < stages:
            lines.append(" " * 9 + ("   |  " if shaft % 2 else "|     ") + ":" * is_looped)
    return lines, speeds


def hits_in_train(lines):
    """Returns the need and the room of each hit, in a train whose shafts each have two counts."""
    counts = [[int(count) for count in re.findall(r"(?<=-)\d+", line)] for line in lines[::2]]
    hits = []
    for upper, above in enumerate(counts):
        room = 0
        for lower in range(upper + 1, len(counts)):
            below, meshing = counts[lower], (lower - 1) % 2
            room += counts[lower - 1][meshing] + below[meshing]
            if room > 2 * (99 + 2):
                break
            needs = [a + b + 4 for a, b in zip(above, below)]
            if lower == upper + 1:
                needs[meshing] -= 4
            if max(needs) > room:
                hits.append((max(needs) / 2, room / 2))
    return hits


def test_long_train():
    lines, speeds = long_train(2000)
    code, output = run_program(lines)
    rows = output.split("\n\n")[0].splitlines()[1:]
    hits = re.findall(r"need (\S+) mm, but the meshes allow at most (\S+) mm", output)
    assert [(float(need), float(room)) for need, room in hits] == hits_in_train(lines)
    assert code == 1 and output.count("DOESN'T FIT") == len(hits) and "LOCKED" not in output
    assert len(rows) == len(speeds)
    for row, speed in zip(rows, speeds):
        cells = row.split()
        assert cells[1] == ("clockwise" if speed > 0 else "counterclockwise"), row
        assert cells[2] == f"{speed.denominator}:{abs(speed.numerator)}", row
        assert cells[-1] == str(abs(speed)), row


def idlers(count):
    return ["motor   -20-"] + [f"         |\n{f's{shaft}':8}-20-" for shaft in range(1, count)]


def test_long_train_that_fits():
    # Trying every pair of lines would take far longer than the time limit.
    code, output = run_program(idlers(100_000), "--shaft", "5")
    assert code == 0 and output.count("meshes with") == 99_999


def test_long_run_that_strays_at_its_end():
    lines = idlers(100_000) + ["          |", "a       --20-", "           |", "b       ---20-"]
    error = (
        "gearbox: line 200003, column 12: these gears lie in one plane, so line them up or draw a"
        " wide gear as two gears on one shaft\n  b       ---20-\n             ^\n"
    )
    assert run_program(lines, error=error) == (2, "")


def huge_gear_over_idlers():
    """Returns a long run, and a huge gear on the motor that faces only the last shaft."""
    lines = idlers(100_000)
    lines[0] += "9999999-"
    lines[-1] += "--"
    return lines


def test_one_huge_gear():
    code, output = run_program(huge_gear_over_idlers())
    assert code == 1 and output.count("DOESN'T FIT") == 1
    assert output.endswith("They need more than 5000000.5 mm, but the meshes allow at most 1999980 mm.\n")


def test_slack_adds_up_along_a_long_route():
    code, output = run_program(huge_gear_over_idlers(), "--slack", "0.2")
    assert code == 1 and output.count("  20.2 mm\n") == 99_999
    assert output.endswith("They need more than 5000000.5 mm, but the meshes allow at most 2019979.8 mm.\n")


def test_longest_slack():
    slack = "." + "3" * 5000
    code, output = run_program(idlers(100), "--slack", slack)
    assert code == 0 and output.count(f"  20{'3' * 5000}/1{'0' * 5000} mm (about 20.3333)\n") == 99


def test_many_least_spacings():
    code, output = run_program(idlers(500), "--clearances")
    assert code == 0 and output.count("  22 mm\n") == 499 * 498 // 2


def test_long_loop():
    code, output = run_program(long_train(2000, is_looped=True)[0])
    [_, lock] = output.split("LOCKED")
    assert code == 1 and lock.count("meshes with") == 2000 and lock.count("is chained to") == 1


def test_many_locks():
    count = 50_000
    code, output = run_program([
        "motor -12" + "-24" * count,
        "       |" + "  |" * count,
        "wheel -36" + "-24" * count,
    ])
    assert code == 1 and output.count("LOCKED") == count


def test_many_comments():
    count = 100_000
    lines = ["motor " + "-12" * count] + ["#"] * count + ["", "wheel " + "-36" * count]
    code, output = run_program(lines)
    assert code == 0 and output.endswith("wheel  not driven\n")


# Every function above whose name begins with test_ is a test.
for name, test in list(globals().items()):
    if name.startswith("test_"):
        print(name, flush=True)
        test()
