// Measures idle time, which leaves out the time when unspin wasn't watching the command.
//
// An advance may be recognized a while after it was painted, so one running total isn't enough.

// Some time away, which was over by `at`. `earlier_total` is all the time away before it.
data Absence { at: Duration, earlier_total: Duration }

pub type Stopwatch { absences: List<Absence> = [], total: Duration = 0s }
  claim @total >= 0s and every absence in @absences { 0s <= absence.earlier_total <= @total }

pub fn Stopwatch.new() -> Stopwatch { Stopwatch {} }

// Records that this much of the time since the last reading of the clock was spent away.
pub fn Stopwatch.leave_out(edit self, away: Duration, now: Duration) {
  proved require away >= 0s

  // It adds just that much to the time away since any earlier start, in any run of under 31 years.
  claim every start: Duration {
    if start < now and @total < forever {
      @away_since(start) == (old self).away_since(start) + away
    }
  }

  @absences.push(Absence { at: now, earlier_total: @total })
  @total += away
}

pub fn Stopwatch.away_since(self, start: Duration) -> Duration {
  @total - (@absences.first_where(absence => absence.at > start)?.earlier_total else @total)
}

// Call this when nothing will be timed from before `start` again.
pub fn Stopwatch.forget_before(edit self, start: Duration) {
  claim every later: Duration {
    if later >= start { @away_since(later) == (old self).away_since(later) }
  }

  @absences.remove_range(0, @absences.find_where(absence => absence.at > start) else @absences.size)
}

test "a stopwatch adds up the time away since any start that it hasn't forgotten" (
  aways: List<u8>,
  forgotten: u8,
  later: u8,
) {
  var stopwatch = Stopwatch.new()
  for n, away in aways {
    stopwatch.leave_out(1ms * Int(away), 1s * n)
    stopwatch.forget_before(1s * min(n, Int(forgotten % 8)))
  }

  start = Int(forgotten % 8 + later % 8)
  expect stopwatch.away_since(1s * start)
    == 1ms * aways[min(start + 1, aways.size)..].sum(away => Int(away))
}
