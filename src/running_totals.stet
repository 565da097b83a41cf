// What an outlook is, an interval at a time, and why working it out by stretches gives the same.
part of outlooks

spec fn Prospect.ticks(self, paces: Trio<Frozen<Pace>?>, component: Component, seats: Size) -> Int {
  if paces.at(component) is some(pace) {
    pace.get(seats - 1) else 0
  } else {
    @measured.at(component).get(seats - 1) else 0
  }
}

// The slowest component sets an interval's length.
spec fn Prospect.longest(self, paces: Trio<Frozen<Pace>?>, sizes: Trio<Size>) -> Int {
  max(
    @ticks(paces, :ocean, sizes.ocean),
    max(@ticks(paces, :air, sizes.air), @ticks(paces, :ice, sizes.ice)),
  )
}

spec fn Prospect.lasts(self, interval: Int, crews: Crews) -> Int {
  claim result >= 0

  expected = @forecast.intervals.get(interval - 1) else return 0
  match crews {
    :all(sizes) => @longest(expected.paces, sizes)
    :one(component, seats) => @ticks(expected.paces, component, seats)
  }
}

spec fn Prospect.saved(self, interval: Int, crews: Crews) -> Int {
  opaque

  @lasts(interval, :all(@sizes)) - @lasts(interval, crews)
}

// How much of a cooldown passes in an interval.
spec fn Prospect.cooling(self, interval: Int, crews: Crews) -> Int {
  opaque

  @lasts(interval, if crews is :all(_) { crews } else { :all(@sizes) })
}

// How long the intervals from `from` up to, but not including, `end` last with these crews.
spec fn Prospect.elapsed(self, from: Int, end: Int, sizes: Trio<Size>) -> Int {
  decreases end - from
  claim result >= 0

  if from >= end { 0 } else { @lasts(from, :all(sizes)) + @elapsed(from + 1, end, sizes) }
}

// The ticks saved over those intervals.
spec fn Prospect.running_total(self, from: Int, end: Int, sizes: Trio<Size>) -> Int {
  @elapsed(from, end, @sizes) - @elapsed(from, end, sizes)
}

// Says that workers could be given back just before the interval `end`, if `left` ticks of the
// cooldown remain as the interval `from` begins.
spec fn Prospect.counts(self, from: Int, end: Int, left: Int, sizes: Trio<Size>) -> Bool {
  @elapsed(from, end, sizes) >= left or end == @forecast.intervals.size + 1
}

// The highest running total that counts, from an interval on.
spec fn Prospect.peak(self, from: Int, left: Int, crews: Crews) -> Int {
  decreases @forecast.intervals.size + 1 - from
  claim if left <= 0 { result >= 0 }

  if from > @forecast.intervals.size { return 0 }
  kept = @saved(from, crews) + @peak(from + 1, max(left - @cooling(from, crews), 0), crews)
  if left <= 0 { max(kept, 0) } else { kept }
}

spec fn Prospect.highest_with(self, crews: Crews) -> Int { max(@peak(@first, @cooldown, crews), 0) }

// The outlook.
pub spec fn Prospect.highest(self, sizes: Trio<Size>) -> Int { @highest_with(:all(sizes)) }

// No running total that counts exceeds the outlook, and one reaches it unless that's 0.
pub proof fn outlook_is_highest_total(prospect: Prospect, sizes: Trio<Size>) {
  spec first = prospect.first
  spec last = prospect.forecast.intervals.size
  spec outlook = prospect.highest(sizes)

  claim every end in first..last + 2 {
    if prospect.counts(first, end, prospect.cooldown, sizes) {
      prospect.running_total(first, end, sizes) <= outlook
    }
  }

  claim outlook == 0 or any end in first..last + 2 {
    prospect.counts(first, end, prospect.cooldown, sizes)
      and prospect.running_total(first, end, sizes) == outlook
  }

  if first <= last + 1 {
    peak_is_highest_total(prospect, first, prospect.cooldown, sizes)
  }
}

proof fn peak_is_highest_total(prospect: Prospect, from: Int, left: Int, sizes: Trio<Size>) {
  spec last = prospect.forecast.intervals.size
  spec peak = prospect.peak(from, left, :all(sizes))

  require from <= last + 1
  decreases last + 1 - from

  claim every end in from..last + 2 {
    if prospect.counts(from, end, left, sizes) { prospect.running_total(from, end, sizes) <= peak }
  }

  claim any end in from..last + 2 {
    prospect.counts(from, end, left, sizes) and prospect.running_total(from, end, sizes) == peak
  }

  if from <= last {
    peak_is_highest_total(
      prospect,
      from + 1,
      max(left - prospect.lasts(from, :all(sizes)), 0),
      sizes,
    )
  }
}

// Says that these stretches run from the interval `from` to the end of the run, latest first.
spec fn Prospect.is_divided(self, from: Int, stretches: [Stretch]) -> Bool {
  (if stretches.last() is some(earliest) {
    earliest.first == from
  } else {
    from > @forecast.intervals.size
  })
    and every at, stretch in stretches {
      stretch.first < stretch.end
        and stretch.end
          == (if at == 0 { @forecast.intervals.size + 1 } else { stretches[at - 1].first })
        and @is_even(stretch)
    }
}

spec fn Prospect.is_even(self, stretch: Stretch) -> Bool {
  1 <= stretch.first < stretch.end <= @forecast.intervals.size + 1
    and stretch.present == @longest(@forecast.intervals[stretch.first - 1].paces, @sizes)
    and every at in stretch.first - 1..stretch.end - 1 {
      @forecast.intervals[at].paces == @forecast.intervals[stretch.first - 1].paces
    }
}

// The first interval after the stretches from `at` on.
spec fn Prospect.end_of(self, stretches: [Stretch], at: Int) -> Int {
  stretches.get(at)?.end else @first
}

proof fn stretch_adds_up(
  prospect: Prospect,
  from: Int,
  end: Int,
  left: Int,
  crews: Crews,
  saved: Int,
  cooling: Int,
) {
  spec count = end - from
  spec kept = saved * count + prospect.peak(end, max(left - cooling * count, 0), crews)

  require from < end <= prospect.forecast.intervals.size + 1, left >= 0, cooling >= 0
  require every interval in from..end {
    prospect.saved(interval, crews) == saved and prospect.cooling(interval, crews) == cooling
  }

  decreases end - from

  claim prospect.peak(from, left, crews)
    == if left == 0 {
      max(kept, 0)
    } else if cooling * count >= left {
      max(kept, saved * left.ceil_div(cooling))
    } else {
      kept
    }

  if from + 1 < end {
    stretch_adds_up(prospect, from + 1, end, max(left - cooling, 0), crews, saved, cooling)
  }
}

pub proof fn measurements_are_unused(one: Prospect, other: Prospect, sizes: Trio<Size>) {
  require one.forecast.is_complete(), other == Prospect { ..one, measured: other.measured }
  claim one.highest(sizes) == other.highest(sizes)

  peaks_agree(one, other, one.first, one.cooldown, sizes)
}

proof fn peaks_agree(one: Prospect, other: Prospect, from: Int, left: Int, sizes: Trio<Size>) {
  require one.forecast.is_complete(), one.forecast == other.forecast, one.sizes == other.sizes
  decreases one.forecast.intervals.size + 1 - from
  claim one.peak(from, left, :all(sizes)) == other.peak(from, left, :all(sizes))

  if from <= one.forecast.intervals.size {
    peaks_agree(one, other, from + 1, max(left - one.lasts(from, :all(sizes)), 0), sizes)
  }
}
