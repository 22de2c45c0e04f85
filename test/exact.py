#!/usr/bin/env python3
# Checks the printed report against the rules in NOTES.md, with Python's exact fractions, on clips
# whose numbers go up to the limits.
import contextlib, math, os, random, re, subprocess
from fractions import Fraction

MAX_TIME, MAX_TICKS = 4 * 10**18, 2**32 - 1
STANDARD = [Fraction(n) for n in "24 25 30 48 50 60 100 120".split()]
STANDARD += [Fraction(n * 1000, 1001) for n in (24, 30, 48, 60, 120)]


def rounded(time):
    return math.floor(time + Fraction(1, 2))


def periods(frames, either):
    """The range of periods that fit some (slot, time) pairs, or None. Its ends fit with `either`."""
    pairs = [(t - s, y - x) for j, (y, t) in enumerate(frames) for x, s in frames[:j]]
    low = max([0] + [Fraction(ticks - 1, slots) for ticks, slots in pairs])
    high = min(Fraction(ticks + 1, slots) for ticks, slots in pairs)
    return (low, high) if low < high or (either and 0 < low == high) else None


def is_simplest(rate, ticks, either, low, high):
    """Whether the rate's neighbors among simpler fractions are both out of range."""
    p, q = rate.numerator, rate.denominator
    below = pow(p, -1, q) or 1
    neighbors = [((p * below - 1) // q, below), (p - (p * below - 1) // q, q - below)]
    if either and any(n and d and ticks * d in (low * n, high * n) for n, d in neighbors):
        return False
    return not any(low * n < ticks * d < high * n for n, d in neighbors)


def make_clip(rng, either):
    times = []
    for _ in range(rng.randint(1, 3)):
        period = Fraction(rng.randint(1, 2 ** rng.randint(1, 70)), rng.randint(1, 1001))
        start = rng.choice([-MAX_TIME, 0, rng.randint(-MAX_TIME, MAX_TIME)]) + Fraction(rng.random())
        if either:  # Put many of the frames on halves.
            period = Fraction(period.numerator, rng.choice([1, 2, 3, 4, 6]))
            start = math.floor(start) + Fraction(1, 2)
        moments = [start + n * period for n in range(25) if n == 0 or rng.random() > 0.1]
        times += [-rounded(-at) if either and rng.randrange(2) else rounded(at) for at in moments]
    return [time for time in times if time <= MAX_TIME]


def check(times, ticks, new_ticks, either, snap=False):
    """Returns the lines about the stretches' ends, possible rates and drops."""
    command = [os.environ["PROGRAM"], "-t", str(ticks), "-n", str(new_ticks)]
    command += ["--halves", "either" if either else "up"] + ["--snap"] * snap
    report = subprocess.check_output(command, input="\n".join(map(str, times)), text=True)
    done = 0
    for text in report.split("stretch ")[1:]:
        new_times = [int(line) for line in re.findall(r"^    (.*)", text, re.M)]
        drops = {int(at): int(n) for n, at in re.findall(r"dropped: (\d+) before frame (\d+)", text)}
        down = [int(at) for at in re.findall(r"\d+", "".join(re.findall(r"\(frame.*", text)))]
        assert either or not down
        frames, slot, if_up = [], -1, []
        for at in range(done, done + len(new_times)):
            slot += 1 + drops.get(at + 1, 0)
            frames.append((slot, times[at]))
            if_up.append(times[at] + (at + 1 in down))
        done += len(frames)
        if done < len(times):
            assert periods(frames + [(slot + 1, times[done])], either) is None

        clocks = re.findall(r"(?:rate|fits): (\S+) fps[^o]*offset:? (.*) ticks", text)
        assert bool(clocks) == (len(frames) > 1)
        exact = []
        for rate, offset in clocks:
            start = sum(map(Fraction, offset.replace("- ", "-").replace("+ ", "").split()))
            exact.append([start + slot * ticks / Fraction(rate) for slot, _ in frames])
            for moment, (_, time) in zip(exact[-1], frames):
                assert rounded(moment) == time or (either and moment == time + Fraction(1, 2))
        if clocks:
            assert list(map(rounded, exact[0])) == if_up
            chosen = Fraction(clocks[0][0])
            assert (snap and chosen in STANDARD) or is_simplest(chosen, ticks, either, *periods(frames, either))
        moments = exact[0] if clocks else [Fraction(frames[0][1])]
        assert new_times == [rounded(moment * new_ticks / ticks) for moment in moments]
    assert done == len(times)
    return re.findall(r"^(?:stretch|  possible|  likely).*", report, re.M)


@contextlib.contextmanager
def naming_failure(*case):
    try:
        yield
    except Exception:
        print("failed on", *case)
        raise


def check_reports(rng):
    for either in [False] * 400 + [True] * 400:
        ticks, new_ticks = (rng.choice([1, 1000, 90000, MAX_TICKS, rng.randint(1, MAX_TICKS)]) for _ in "ab")
        if clip := make_clip(rng, either):
            with naming_failure(ticks, new_ticks, either, clip):
                check(clip, ticks, new_ticks, either)


def check_snapped_reports(rng):
    """Snapping breaks none of the other rules, whether or not the rate that's near fits."""
    for either in [False] * 200 + [True] * 200:
        ticks, clip = rng.choice([180, 600, 1000, 1000, 90000, MAX_TICKS]), []
        for _ in range(3):
            rate = rng.choice(STANDARD) * (1 + Fraction(rng.randint(-12, 12), rng.choice([1000, 100000])))
            start = rng.randint(-MAX_TIME, MAX_TIME - 2 * ticks) + Fraction(rng.randrange(12), 12)
            clip += [rounded(start + n * ticks / rate) for n in range(25) if n == 0 or rng.random() > 0.1]
        with naming_failure("--snap", ticks, either, clip):
            assert check(clip, ticks, 90000, either, snap=True) == check(clip, ticks, 90000, either)


generator = random.Random(1)
check_reports(generator)
check_snapped_reports(generator)
