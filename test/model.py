#!/usr/bin/env python3
# Works out whole reports from README.md and NOTES.md, slowly and with exact fractions, and compares
# them with the program's, byte for byte. This covers the wording of numbers, which no claim does.
import math, os, random, subprocess
from fractions import Fraction

MAX_TIME, MAX_TICKS = 4 * 10**18, 2**32 - 1
HALF = Fraction(1, 2)
STANDARD = sorted(
    [Fraction(n) for n in (24, 25, 30, 48, 50, 60, 100, 120)]
    + [Fraction(n * 1000, 1001) for n in (24, 30, 48, 60, 120)]
)


def narrowed(periods, frames, slot, time):
    """The open range of periods that's left with one more frame, or None."""
    low = max([periods[0]] + [Fraction(time - t - 1, slot - s) for s, t in frames])
    high = min([periods[1]] + [Fraction(time - t + 1, slot - s) for s, t in frames])
    return (low, high) if low < high else None


def is_likely(frames, coming, slot):
    if len(frames) < 2 or slot - len(frames) > len(frames):
        return False
    average = Fraction(frames[-1][1] - frames[0][1], frames[-1][0])
    steps = [later - earlier for earlier, later in zip(coming, coming[1:9])]
    return not steps or any(abs(step - average) <= average / 2 for step in steps)


def first_stretch(times):
    frames, periods = [(0, times[0])], (0, math.inf)
    for at in range(1, len(times)):
        slot = frames[-1][0] + 1
        while not (left := narrowed(periods, frames, slot, times[at])):
            slot += 1
            if not is_likely(frames, times[at:], slot):
                return frames, periods
        frames, periods = frames + [(slot, times[at])], left
    return frames, periods


def simplest(low, high):
    whole = math.floor(low)
    if whole + 1 < high:
        return Fraction(whole + 1)
    return whole + 1 / simplest(1 / (high - whole), 1 / (low - whole) if low > whole else math.inf)


def offset(frames, period):
    """Of the offsets that fit and put some frame on a tick, the nearest to the first timestamp."""
    starts, step = [time - slot * period for slot, time in frames], period.denominator
    least = math.ceil((max(starts) - HALF) * step)
    most = math.ceil((min(starts) + HALF) * step) - 1
    assert least <= most
    return Fraction(min(max(frames[0][1] * step, least), most), step)


def decimal(number, rounding):
    return "%d.%06d" % divmod(rounding(number * 10**6), 10**6)


def rounded(number):
    return math.floor(number + HALF)


def clock_texts(frames, ticks, rate):
    first = frames[0][1]
    shift = offset(frames, ticks / rate) - first
    return (
        f"{rate} fps" + (f" ({decimal(rate, rounded)})" if rate.denominator > 1 else ""),
        f"{first} {'-' if shift < 0 else '+'} {abs(shift)} ticks" if shift else f"{first} ticks",
    )


def report(times, ticks, new_ticks):
    """Yields each line, with the value of --show that has it besides `all`."""
    done = number = 0
    while done < len(times):
        frames, (shortest, longest) = first_stretch(times[done:])
        number += 1
        moments = [Fraction(times[done])]
        if len(frames) == 1:
            lines = [f"stretch {number}: frame {done + 1} alone, at tick {times[done]}"]
        else:
            low, high = ticks / longest, ticks / shortest if shortest else math.inf
            rate = simplest(low, high)
            moments = [offset(frames, ticks / rate) + slot * ticks / rate for slot, _ in frames]
            span = f"{decimal(low, math.floor)} to {decimal(high, math.ceil)}" if shortest else None
            lines = [
                f"stretch {number}: frames {done + 1} to {done + len(frames)}, "
                f"ticks {frames[0][1]} to {frames[-1][1]}",
                "  rate: %s\n  offset: %s" % clock_texts(frames, ticks, rate),
                f"  possible rates: {span or 'above ' + decimal(low, math.floor)} fps",
            ]
            for other in STANDARD:
                if low < other < high and other != rate:
                    lines.append("  also fits: %s, offset %s" % clock_texts(frames, ticks, other))
            for at in range(1, len(frames)):
                if dropped := frames[at][0] - frames[at - 1][0] - 1:
                    lines.append(f"  likely dropped: {dropped} before frame {done + at + 1}")
        yield from (("stretches", line) for line in lines)
        yield "all", f"  times at {new_ticks} ticks a second:"
        yield from (("times", f"    {rounded(moment * new_ticks / ticks)}") for moment in moments)
        done += len(frames)


def make_clip(rng, ticks):
    """A few recordings end to end, with frames that are lost, late or repeated."""
    times = []
    for _ in range(rng.randint(1, 3)):
        odd = Fraction(rng.randint(1, 2 ** rng.choice([3, 12, 70])), rng.randint(1, 1001))
        period = rng.choice([odd, ticks / rng.choice(STANDARD)])
        start = rng.choice([-MAX_TIME, 0, -50, MAX_TIME - 20 * period] + times[-1:])
        start += Fraction(rng.randrange(24), 24)
        losses = rng.choice([0, 0.1, 0.5])
        for n in range(rng.randint(1, 30)):
            if rng.random() >= losses:
                time = rounded(start + n * period) + (rng.random() < 0.02)
                times += [time] * (1 + (rng.random() < 0.02))
    return [time for time in times if abs(time) <= MAX_TIME] or [0]


rng, seen = random.Random(1), ""
for _ in range(600):
    ticks, new_ticks = (rng.choice([1, 30, 1000, 1000, 90000, MAX_TICKS]) for _ in "ab")
    clip, show = make_clip(rng, ticks), rng.choice(["all", "all", "stretches", "times"])
    expected = "".join(
        (line.strip() if show == "times" else line) + "\n"
        for part, line in report(clip, ticks, new_ticks)
        if show in ("all", part)
    )
    command = [os.environ["PROGRAM"], "-t", str(ticks), "-n", str(new_ticks), "-s", show]
    actual = subprocess.check_output(command, input="\n".join(map(str, clip)), text=True)
    assert actual == expected, f"{command[1:]} on {clip} gave\n{actual}and not\n{expected}"
    seen += expected

# The clips have to reach every kind of line.
for words in ["alone", "above", "likely dropped", " + ", " - "] + [f"fits: {r} " for r in STANDARD]:
    assert words in seen, words
