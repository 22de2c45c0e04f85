// Goes through a clip's frames, a stretch at a time.
part of placer

// It's at frame `at` of `stretch`, counting from 0, and `done` frames come before that stretch.
// `timing` gives the stretch's exact times on the timeline.
pub type Cursor {
  pub readonly stretch: Stretch,
  pub readonly timing: Timing,
  pub readonly done: Size,
  pub readonly at: Size,
}
  claim @at < @stretch.frames.size <= max_frames - @done
  claim every at in 1..@stretch.frames.size {
    @stretch.frames[at - 1].slot < @stretch.frames[at].slot
  }
  claim @timing.ticks_per_second == @stretch.timing.ticks_per_second
  claim @timing.clock().explains(@stretch.frames, @stretch.halves)

// Begins the stretch that comes after the first `done` frames. It's inline because a clip can
// have a stretch for every frame.
inline fn Cursor.new(times: [Time], done: Size, settings: TimelineSettings) -> Cursor {
  proved require done < times.size <= max_frames
  claim result.done == done and result.at == 0 and result.is_in(times)
  claim result.has_reported_stretch(times, settings)

  stretch = first_stretch(times[done..], settings.ticks, settings.halves)
  timing = stretch.timing_preferring(settings.rate)
  Cursor { stretch, timing, done, at: 0 }
}

fn Cursor.advance(edit self, times: [Time], settings: TimelineSettings) {
  proved require @index() + 1 < times.size <= max_frames, @is_in(times)
  claim @is_in(times) and @follows(old self)
  claim if @at == 0 { @has_reported_stretch(times, settings) }

  if @at + 1 < @stretch.frames.size {
    @at += 1
  } else {
    self = Cursor(times, @done + @stretch.frames.size, settings)
  }
}

fn Cursor.frame(self) -> Frame { @stretch.frames[@at] }

// How many of the clip's frames come before this one.
pub spec fn Cursor.index(self) -> Int { @done + @at }

// Whether its stretch is that part of the clip.
pub spec fn Cursor.is_in(self, times: [Time]) -> Bool {
  @done + @stretch.frames.size <= times.size
    and every at, frame in @stretch.frames { frame.time == times[@done + at] }
}

// Whether its stretch is the one that the report has there, and follows the timeline's rate if it
// can.
pub spec fn Cursor.has_reported_stretch(self, times: [Time], settings: TimelineSettings) -> Bool {
  @done < times.size
    and @stretch == first_stretch(times[@done..], settings.ticks, settings.halves)
    and @timing == @stretch.timing_preferring(settings.rate)
}

// Whether it has the frame after `previous`'s, in the same stretch unless that has ended.
spec fn Cursor.follows(self, previous: Cursor) -> Bool {
  @index() == previous.index() + 1
    and if previous.at + 1 == previous.stretch.frames.size {
      @at == 0
    } else {
      @done == previous.done and @stretch == previous.stretch and @timing == previous.timing
    }
}
