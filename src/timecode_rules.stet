// How timecodes count, one label at a time, and why the arithmetic agrees. Only claims use this.
part of timecode

pub spec fn Timecode.written(self) -> [u8] {
  zero_padded(@hours, 2)
    + [':']
    + zero_padded(@minutes, 2)
    + [':']
    + zero_padded(@seconds, 2)
    + [if @is_drop_frame { ';' } else { ':' }]
    + zero_padded(@frames, 2)
}

// How many labels drop-frame leaves out at a time. It's only for the rates that have some.
spec fn left_out_at(rate: StandardRate) -> LeftOut {
  if rate == Rate { frames: 30000, seconds: 1001 } { return 2 }
  if rate == Rate { frames: 60000, seconds: 1001 } { 4 } else { 0 }
}

// Whether a timeline at this rate has the label.
pub spec fn Timecode.is_label_at(self, rate: StandardRate) -> Bool {
  if @frames * rate.seconds >= rate.frames { return false }
  if not @is_drop_frame { return true }
  left_out_at(rate) > 0 and (@frames >= left_out_at(rate) or @seconds > 0 or @minutes % 10 == 0)
}

spec fn Timecode.next(self, rate: StandardRate) -> Timecode {
  if (@frames + 1) * rate.seconds < rate.frames { return Timecode { ..self, frames: @frames + 1 } }
  if @seconds < 59 { return Timecode { ..self, seconds: @seconds + 1, frames: 0 } }
  if @minutes == 59 {
    return Timecode { ..self, hours: (@hours + 1) % 24, minutes: 0, seconds: 0, frames: 0 }
  }

  frames = if @is_drop_frame and (@minutes + 1) % 10 != 0 { left_out_at(rate) } else { 0 }
  Timecode { ..self, minutes: @minutes + 1, seconds: 0, frames }
}

// The label that's this many places later.
pub spec fn Timecode.after(self, places: Int, rate: StandardRate) -> Timecode {
  if places <= 0 { self } else { @after(places - 1, rate).next(rate) }
}

spec fn Labels.has(self, label: Timecode) -> Bool {
  label.is_label_at(@rate) and label.is_drop_frame == @start.is_drop_frame
}

proof fn next_adds_one(labels: Labels, label: Timecode) {
  require labels.has(label)

  spec next = label.next(labels.rate)
  spec per_day = 144 * labels.per_ten_minutes()
  claim labels.has(next) and 0 <= labels.number(label) < per_day
  claim labels.number(next)
    == if labels.number(label) + 1 == per_day { 0 } else { labels.number(label) + 1 }
}

proof fn numbers_count_on(labels: Labels, places: Int) {
  require places >= 0

  spec label = labels.start.after(places, labels.rate)
  claim labels.has(label)
  claim labels.number(label)
    == (labels.number(labels.start) + places) % (144 * labels.per_ten_minutes())

  next_adds_one(labels, labels.start)
  if places > 0 {
    numbers_count_on(labels, places - 1)
    next_adds_one(labels, labels.start.after(places - 1, labels.rate))
  }
}

proof fn numbers_differ(labels: Labels, one: Timecode, other: Timecode) {
  require labels.has(one), labels.has(other), labels.number(one) == labels.number(other)
  claim one == other
}
