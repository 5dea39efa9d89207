// Runs of samples, and the samples and runs that a list of marks picks out.

// The samples from `start` up to but not including `end`.
pub data Run { start: Size, end: Size } where start < end

// The run of just this sample.
pub fn Run.only(at: Size) -> Run {
  proved require at < Size.largest()

  Run { start: at, end: at + 1 }
}

pub fn Run.samples(self) -> List<Size> {
  claim result.size == @end - @start and result.all(at => @start <= at < @end)

  List.filled_by(@size(), number => @start + number)
}

pub fn Run.samples_where(self, is_wanted: fn(Size) -> Bool) -> List<Size> {
  claim result.all(at => @start <= at < @end and is_wanted(at))
  claim every at in @start..@end {
    if is_wanted(at) { result.has(at) }
  }

  claim every later in 0..result.size {
    every earlier in 0..later { result[earlier] < result[later] }
  }

  var samples = List<Size>()
  for at in @start..@end {
    if is_wanted(at) { samples.push(at) }
  }

  samples
}

pub fn Run.size(self) -> Size { @end - @start }

pub fn Run.moved(self, by_samples: Size) -> Run {
  proved require @end + by_samples <= Size.largest()

  Run { start: @start + by_samples, end: @end + by_samples }
}

// With `reach` more samples on each side, up to 0 and `limit`.
pub fn Run.widened(self, reach: Size, limit: Size) -> Run {
  require @end <= limit
  claim result.start <= @start and @end <= result.end <= limit

  Run { start: max(@start - reach, 0), end: min(@end + reach, limit) }
}

// Takes in the next sample on each side, for as long as it's within `bounds` and is wanted. That's
// asked with the run's outermost sample so far, and then the next.
pub inline fn Run.grown(self, bounds: Run, is_wanted: fn(Size, Size) -> Bool) -> Run {
  var start = @start, end = @end
  while start > bounds.start and is_wanted(start, start - 1) { start -= 1 }
  while end < bounds.end and is_wanted(end - 1, end) { end += 1 }
  Run { start, end }
}

// The shortest run that holds both.
pub fn Run.joined(self, other: Run) -> Run {
  Run { start: min(@start, other.start), end: max(@end, other.end) }
}

// The indexes of a list of this size.
pub fn indexes(size: Size) -> List<Size> {
  claim result.size == size and result.all(at => at < size)

  List.filled_by(size, at => at)
}

// The indexes of the true marks, in order.
pub fn marked(marks: [Bool]) -> List<Size> {
  require not marks.is_empty()
  claim result.all(at => at < marks.size)

  Run { start: 0, end: marks.size }.samples_where(at => marks[at])
}

// The indexes of the false ones.
pub fn unmarked(marks: [Bool]) -> List<Size> {
  require not marks.is_empty()
  claim result.all(at => at < marks.size)

  Run { start: 0, end: marks.size }.samples_where(at => not marks[at])
}

// Returns each longest run of true marks, in order.
pub fn find(marks: [Bool]) -> List<Run> {
  claim every run in result { run.end <= marks.size }
  claim every run in result {
    every at in run.start..run.end { marks[at] }
  }

  claim every later in 0..result.size {
    every earlier in 0..later { result[earlier].end < result[later].start }
  }

  claim every at, is_marked in marks {
    if is_marked {
      any run in result { run.start <= at < run.end }
    }
  }

  var runs = List<Run>()
  for at, is_marked in marks {
    if not is_marked { continue }
    if edit runs.last() is some(run) and run.end == at {
      run.end = at + 1
    } else {
      runs.push(Run.only(at))
    }
  }

  runs
}

expect find([true, true, false, false, true])
  == [Run { start: 0, end: 2 }, Run { start: 4, end: 5 }]

expect marked([true, false, true]) == [0, 2] and unmarked([true, false, true]) == [1]
expect Run { start: 2, end: 5 }.samples() == [2, 3, 4] and indexes(2) == [0, 1]

expect find([false]).is_empty()

expect Run { start: 2, end: 4 }.widened(3, 6) == Run { start: 0, end: 6 }

expect Run { start: 4, end: 5 }.grown(Run { start: 0, end: 7 }, (_, next) => next != 1)
  == Run { start: 2, end: 7 }
