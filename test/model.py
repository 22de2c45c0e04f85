#!/usr/bin/env python3
# Works out whole reports and edit lists from README.md and NOTES.md, slowly and with exact fractions,
# and compares them with the program's, byte for byte. This covers the wording of numbers, which no
# claim does.
import itertools, math, os, random, subprocess
from collections import namedtuple
from fractions import Fraction

MAX_TIME, MAX_TICKS = 4 * 10**18, 2**32 - 1
HALF = Fraction(1, 2)
STANDARD = sorted(
    [Fraction(n) for n in (24, 25, 30, 48, 50, 60, 100, 120)]
    + [Fraction(n * 1000, 1001) for n in (24, 30, 48, 60, 120)]
)

# `done` frames of the clip come before it, and `frames` has (slot, time) pairs. `rates` is the range of
# rates that fit, and `own` the simplest of those. A lone frame has neither.
Stretch = namedtuple("Stretch", "done frames rates own")


def is_within(less, more, either):
    """The very end of a range only fits if halves go either way."""
    return less <= more if either else less < more


def fits(rate, rates, either):
    low, high = rates
    return is_within(low, rate, either) and is_within(rate, high, either)


def narrowed(periods, frames, slot, time, either):
    """The range of periods that's left with one more frame, or None."""
    low = max([periods[0]] + [Fraction(time - t - 1, slot - s) for s, t in frames])
    high = min([periods[1]] + [Fraction(time - t + 1, slot - s) for s, t in frames])
    return (low, high) if high > 0 and is_within(low, high, either) else None


def is_likely(frames, coming, slot):
    if len(frames) < 2 or slot - len(frames) > len(frames):
        return False
    average = Fraction(frames[-1][1] - frames[0][1], frames[-1][0])
    steps = [later - earlier for earlier, later in zip(coming, coming[1:9])]
    steps = list(itertools.takewhile(lambda step: step >= 0, steps))
    return not steps or any(abs(step - average) <= average / 2 for step in steps)


def first_stretch(times, either):
    frames, periods = [(0, times[0])], (0, math.inf)
    for at in range(1, len(times)):
        slot = frames[-1][0] + 1
        while not (left := narrowed(periods, frames, slot, times[at], either)):
            slot += 1
            if not is_likely(frames, times[at:], slot):
                return frames, periods
        frames, periods = frames + [(slot, times[at])], left
    return frames, periods


def simplest(low, high, either):
    whole = math.floor(low)
    for rate in (whole, whole + 1):
        if fits(rate, (low, high), either):
            return Fraction(rate)
    rest = simplest(1 / (high - whole), 1 / (low - whole) if low > whole else math.inf, either)
    return whole + 1 / rest


def stretches(times, ticks, either):
    done = 0
    while done < len(times):
        frames, (shortest, longest) = first_stretch(times[done:], either)
        if len(frames) == 1:
            yield Stretch(done, frames, None, None)
        else:
            rates = ticks / longest, ticks / shortest if shortest else math.inf
            yield Stretch(done, frames, rates, simplest(*rates, either))
        done += len(frames)


def near_standards(rate):
    """The standard rates within 1%, from the nearest on, with the lower first at a tie."""
    near = [other for other in STANDARD if abs(rate - other) <= other / 100]
    return sorted(near, key=lambda other: (abs(rate - other), other))


def snapped(stretch, either):
    """The nearest standard rate that fits, as rule 1 says it must, or else the stretch's own."""
    # The program tries only the nearest. This shows that a further one never fits where that doesn't.
    return next((rate for rate in near_standards(stretch.own) if fits(rate, stretch.rates, either)), stretch.own)


def offset(frames, period, either):
    """Of the offsets that fit and put some frame on a tick, the nearest to the first timestamp."""
    starts, step = [time - slot * period for slot, time in frames], period.denominator
    least = math.ceil((max(starts) - HALF) * step)
    most = math.ceil((min(starts) + HALF) * step) - 1
    if either:
        most = math.floor((min(starts) + HALF) * step)
        if max(starts) - HALF == min(starts) + HALF:
            return min(starts) + HALF  # It's the only one.
    assert least <= most
    return Fraction(min(max(frames[0][1] * step, least), most), step)


def moments_at(frames, ticks, rate, either):
    """Each frame's exact time at a rate that fits. A lone frame's is its timestamp."""
    if len(frames) == 1:
        return [Fraction(frames[0][1])]
    start = offset(frames, ticks / rate, either)
    return [start + slot * ticks / rate for slot, _ in frames]


def drops(frames):
    """How many frames were likely dropped just before each one."""
    return [0] + [later - earlier - 1 for (earlier, _), (later, _) in zip(frames, frames[1:])]


def decimal(number, rounding):
    return "%d.%06d" % divmod(rounding(number * 10**6), 10**6)


def rounded(number):
    return math.floor(number + HALF)


def clock_texts(frames, ticks, rate, either):
    first = frames[0][1]
    shift = offset(frames, ticks / rate, either) - first
    return (
        f"{rate} fps" + (f" ({decimal(rate, rounded)})" if rate.denominator > 1 else ""),
        f"{first} {'-' if shift < 0 else '+'} {abs(shift)} ticks" if shift else f"{first} ticks",
    )


def range_text(rates, either):
    lowest = decimal(rates[0], math.floor)
    if rates[1] == math.inf:
        return f"{lowest} fps or more" if either else f"above {lowest} fps"
    return f"{lowest} to {decimal(rates[1], math.ceil)} fps"


def findings(number, stretch, rate, moments, ticks, show, either):
    """Yields the lines that come before a stretch's new times."""
    done, frames, rates, _ = stretch
    if len(frames) == 1:
        yield f"stretch {number}: frame {done + 1} alone, at tick {frames[0][1]}"
        return
    yield f"stretch {number}: frames {done + 1} to {done + len(frames)}, ticks {frames[0][1]} to {frames[-1][1]}"
    yield "  rate: %s\n  offset: %s" % clock_texts(frames, ticks, rate, either)
    yield f"  possible rates: {range_text(rates, either)}"
    for other in STANDARD:
        if fits(other, rates, either) and other != rate:
            yield "  also fits: %s, offset %s" % clock_texts(frames, ticks, other, either)
    for frame, dropped in enumerate(drops(frames), done + 1):
        if dropped:
            yield f"  likely dropped: {dropped} before frame {frame}"
    down = [done + at + 1 for at, (_, time) in enumerate(frames) if moments[at] == time + HALF]
    if down:
        listed = f" (frame{'s' * (len(down) > 1)} {', '.join(map(str, down))})"
        yield f"  halves rounded down: {len(down)}{listed * (show == 'all')}"


def report(found, ticks, new_ticks, show, either, snap):
    """Yields each line, for the stretches that were found."""
    for number, stretch in enumerate(found, 1):
        rate = snapped(stretch, either) if snap and stretch.own else stretch.own
        moments = moments_at(stretch.frames, ticks, rate, either)
        new_times = [rounded(moment * new_ticks / ticks) for moment in moments]
        if show == "times":
            yield from map(str, new_times)
        else:
            yield from findings(number, stretch, rate, moments, ticks, show, either)
        if show == "all":
            yield f"  times at {new_ticks} ticks a second:"
            yield from (f"    {time}" for time in new_times)


def exact_times(times, ticks, rate, either):
    """Yields each frame's exact time for a timeline, the likely drops just before it, and its rate."""
    for _, frames, rates, own in stretches(times, ticks, either):
        chosen = next(r for r in [rate] + STANDARD + [own] if fits(r, rates, either)) if own else rate
        for moment, dropped in zip(moments_at(frames, ticks, chosen, either), drops(frames)):
            yield moment, dropped, chosen


def find_places(times, ticks, rate, either):
    places = []
    for at, (moment, dropped, followed) in enumerate(exact_times(times, ticks, rate, either)):
        if at == 0 or times[at] < times[at - 1]:
            place = origin = places[-1] + 1 if places else 0
            since = moment if ticks < rate and followed == rate else times[at]
        elif ticks == rate and not either:
            place = origin + times[at] - since
        else:
            exact = origin + (moment - since) * rate / ticks
            near = [p for p in (places[-1] + 1, places[-1] + 1 + dropped) if abs(p - exact) <= Fraction(7, 10)]
            place = near[0] if near else max(rounded(exact), places[-1])
        assert abs(since + (place - origin) * ticks / rate - times[at]) <= 7 * ticks / rate / 10 + HALF
        places.append(place)
    return places


def timecode(number, rate, mark):
    """The label that has this many before it, found by counting off whole minutes."""
    per_second = math.ceil(rate)
    left_out = [per_second // 15 if mark == ";" and minute % 10 else 0 for minute in range(1440)]
    number %= 1440 * 60 * per_second - sum(left_out)
    for minute, missing in enumerate(left_out):
        number += missing
        if number < 60 * per_second:
            second, frame = divmod(number, per_second)
            return f"{minute // 60:02}:{minute % 60:02}:{second:02}{mark}{frame:02}"
        number -= 60 * per_second


def edit_list(times, ticks, rate, start, mark, either):
    """Yields each line, for a timeline whose first label has `start` others before it."""
    places = find_places(times, ticks, rate, either)
    shown = {place: frame for frame, place in enumerate(places, 1)}
    end = last = 0
    for _, run in itertools.groupby(enumerate(shown.items()), lambda x: (x[1][0] - x[0], x[1][1] - x[0])):
        run = [item for _, item in run]
        place, first = run[0]
        if place > end:
            yield f"{timecode(start + end, rate, mark)} hold {last} for {place - end}"
        end, last = place + len(run), run[-1][1]
        yield f"{timecode(start + place, rate, mark)} play {first}" + f" to {last}" * (last > first)
    totals = f"length {end}, held {end - len(shown)}, skipped {len(times) - len(shown)}"
    backward = sum(later < earlier for earlier, later in zip(times, times[1:]))
    yield f"timeline at {rate} fps: {totals}" + f", backward {backward}" * (backward > 0)


def make_clip(rng, ticks, either):
    """A few recordings end to end, with frames that are lost, late or repeated."""
    times = []
    for _ in range(rng.randint(1, 3)):
        odd = Fraction(rng.randint(1, 2 ** rng.choice([3, 12, 70])), rng.randint(1, 1001))
        period = rng.choice([odd, ticks / rng.choice(STANDARD)])
        start = rng.choice([-MAX_TIME, 0, -50, MAX_TIME - 20 * period] + times[-1:])
        start += Fraction(rng.randrange(24), 24)
        losses = rng.choice([0, 0.1, 0.5])
        for n in range(rng.randint(1, 30)):
            if rng.random() >= losses:
                time = rounded(start + n * period) + (rng.random() < 0.02)
                if either and (start + n * period) % 1 == HALF:
                    time -= rng.randrange(2)
                times += [time] * (1 + (rng.random() < 0.02))
    return [time for time in times if abs(time) <= MAX_TIME] or [0]


def make_shot(rng, ticks):
    """A short recording at a standard rate, or up to 1.5% off one, with a few frames lost."""
    rate = rng.choice(STANDARD) * (1 + rng.choice([0, Fraction(rng.randint(-30, 30), 2000)]))
    start = rng.choice([0, -MAX_TIME, MAX_TIME - 2 * ticks]) + Fraction(rng.randrange(24), 24)
    return [rounded(start + n * ticks / rate) for n in range(rng.randint(1, 40)) if n == 0 or rng.random() > 0.05]


def check_report(rng, clip, ticks, new_ticks, either, snap):
    """Returns the clip's stretches and its report."""
    show = rng.choice(["all", "all", "stretches", "times"])
    found = list(stretches(clip, ticks, either))
    expected = "".join(line + "\n" for line in report(found, ticks, new_ticks, show, either, snap))
    command = [os.environ["PROGRAM"], "-t", str(ticks), "-n", str(new_ticks), "-s", show]
    command += ["--halves", "either"] * either + ["--snap"] * snap
    actual = subprocess.check_output(command, input="\n".join(map(str, clip)), text=True)
    assert actual == expected, f"{command[1:]} on {clip} gave\n{actual}and not\n{expected}"
    return found, expected


def check_edit_list(clip, ticks, rate, start, mark, either):
    expected = "".join(line + "\n" for line in edit_list(clip, ticks, rate, start, mark, either))
    command = [os.environ["PROGRAM"], "-t", str(ticks), "--timeline", str(rate)]
    command += ["--start", timecode(start, rate, mark)] + ["--halves", "either"] * either
    actual = subprocess.check_output(command, input="\n".join(map(str, clip)), text=True)
    assert actual == expected, f"{command[1:]} on {clip} gave\n{actual}and not\n{expected}"
    assert subprocess.check_output(command + ["--snap"], input="\n".join(map(str, clip)), text=True) == expected
    return expected


def compare_reports(rng):
    seen = ""
    for either in [False] * 600 + [True] * 600:
        ticks, new_ticks = (rng.choice([1, 30, 1000, 1000, 90000, MAX_TICKS]) for _ in "ab")
        _, text = check_report(rng, make_clip(rng, ticks, either), ticks, new_ticks, either, snap=False)
        seen += text

    # The clips have to reach every kind of line.
    kinds = ["alone", "above", "or more", "likely dropped", " + ", " - ", "(frame ", "(frames ", "down: 1\n"]
    for words in kinds + [f"fits: {r} " for r in STANDARD]:
        assert words in seen, words


def compare_edit_lists(rng):
    seen = ""
    for either in [False] * 400 + [True] * 400:
        ticks = rng.choice([1, 30, 180, 1000, 1000, 90000, MAX_TICKS])
        clip, rate, mark = make_clip(rng, ticks, either), rng.choice(STANDARD), rng.choice("::;")
        if mark == ";":
            rate = Fraction(rng.choice([30000, 60000]), 1001)
        start = rng.choice([0, -5, 60 * math.ceil(rate) - 5, rng.randrange(10**7)])
        seen += check_edit_list(clip, ticks, rate, start, mark, either)

    for words in [" to ", " hold ", "00:01:00;02", "00:01:00;04", ":119 ", "held 0, skipped 0\n", ", backward 2\n"]:
        assert words in seen, words


def snaps_tried(found, either):
    """Yields each standard rate that's nearest to a stretch's own, and whether the stretch was snapped."""
    for stretch in found:
        if stretch.own and stretch.own not in STANDARD and (near := near_standards(stretch.own)):
            yield near[0], snapped(stretch, either) != stretch.own


def compare_snapped_reports(rng):
    snaps = set()
    for either in [False] * 400 + [True] * 400:
        ticks, new_ticks = (rng.choice([180, 600, 1000, 1000, 90000, MAX_TICKS]) for _ in "ab")
        clip = make_shot(rng, ticks) + make_clip(rng, ticks, either) + make_shot(rng, ticks)
        found, _ = check_report(rng, clip, ticks, new_ticks, either, snap=True)
        snaps.update(snaps_tried(found, either))

    # Each standard rate has to be passed over because it doesn't fit, and be snapped to if it can. Where a
    # whole rate fits, the stretch's own is whole too, and only 99 is nearest to another whole rate.
    assert snaps == {(r, False) for r in STANDARD} | {(r, True) for r in STANDARD if r.denominator > 1 or r == 100}


def compare_edit_lists_with_long_ticks(rng):
    """Shots at the timeline's rate, with pauses or backward steps between, where a tick is a place or more."""
    for either in [False] * 200 + [True] * 200:
        rate = rng.choice(STANDARD)
        ticks, clip = rng.choice([1, 10, 25, math.ceil(rate) - 1, math.ceil(rate)]), []
        for _ in range(3):
            start = (clip[-1] if clip else 0) + Fraction(rng.randint(-100, 200), 24)
            count = rng.randint(1, 40)
            clip += [rounded(start + n * ticks / rate) for n in range(count) if n == 0 or rng.random() > 0.03]
        check_edit_list(clip, ticks, rate, 0, ":", either)


compare_reports(random.Random(1))
compare_edit_lists(random.Random(2))
compare_snapped_reports(random.Random(3))
compare_edit_lists_with_long_ticks(random.Random(4))
