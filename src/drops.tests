import ./clips { in_a_row }

// The latest slot after three frames that are 40 ticks apart. With no drops it would be 3.
fn latest_before(coming: [Time]) -> Int { latest_slot(in_a_row([0, 40, 80]), coming) }

expect latest_before([160]) == 6

// The old pace is back if a step is from 20 to 60 ticks.
expect latest_before([160, 160 + each(20, 40, 60)]) == 6
expect latest_before([160, 160 + each(0, 19, 61)]) == 3

// A time that goes backward counts as the end of the clip, but one that's repeated doesn't.
expect latest_before([160, 160 - each(1, 40)]) == 6
expect latest_before([160, 240, 239, 279]) == 3
expect latest_before([160, 240, 240, 280]) == 6

// The average step is between slots, so earlier drops don't stretch it.
const with_a_drop: List<Frame> = [
  Frame { slot: 0, time: 0 },
  Frame { slot: 1, time: 40 },
  Frame { slot: 4, time: 160 },
]

expect latest_slot(with_a_drop, [240, 260]) == 6
expect latest_slot(with_a_drop, [240, 320]) == 5
