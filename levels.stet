// A row of numbered cells, each with a level that only rises. It's kept as a segment tree, so
// raising or searching any range of cells takes logarithmic time.

// The cells in start..end. Raising all of them only changes this node and not its halves, so a
// cell's level is the greatest `low` on the way down to it.
pub type Levels {
  pub readonly start: Int,
  pub readonly end: Int,
  low: Int,
  high: Int,
  halves: Box<Halves>?,
}
  claim @start < @end
  claim if @halves is some(halves) {
    halves.first.start == @start
      and halves.first.end == halves.second.start
      and halves.second.end == @end
      and @high == max(@low, max(halves.first.high, halves.second.high))
  } else {
    @high == @low
  }

type Halves { first: Levels, second: Levels }

// A cell's level.
pub spec fn Levels.at(self, cell: Int) -> Int {
  claim @low <= result <= @high

  halves = @halves else return @low
  max(@low, if cell < halves.first.end { halves.first.at(cell) } else { halves.second.at(cell) })
}

// A cell whose level is the greatest.
spec fn Levels.peak(self) -> Int {
  claim @start <= result < @end and @at(result) == @high

  halves = @halves else return @start
  if halves.first.high >= halves.second.high { halves.first.peak() } else { halves.second.peak() }
}

// Whether a range can start or end here, because that splits no leaf.
pub spec fn Levels.is_cut(self, position: Int) -> Bool {
  if position <= @start or position >= @end { return true }
  halves = @halves else return false
  halves.first.is_cut(position) and halves.second.is_cut(position)
}

// The cells from the first cut up to the last, all at one level. The cuts have to be increasing.
// allow(deep-input): each call halves the cuts, so the tree is never more than 64 deep.
pub fn Levels.new(cuts: [Int], level: Int) -> Levels {
  require cuts.size >= 2
  proved require every i in 1..cuts.size { cuts[i - 1] < cuts[i] }

  claim terminates
  claim result.start == cuts[0] and result.end == cuts[cuts.size - 1]
  claim result.low == level and result.high == level
  claim every cut in cuts { result.is_cut(cut) }

  middle = cuts.size / 2
  halves = if cuts.size == 2 {
    none
  } else {
    Box.of(Halves {
      first: Levels(cuts[..middle + 1], level),
      second: Levels(cuts[middle..], level),
    })
  }

  Levels { start: cuts[0], end: cuts[cuts.size - 1], low: level, high: level, halves }
}

// Raises the cells in from..to that are below `level` up to it.
pub fn Levels.raise(edit self, from: Int, to: Int, level: Int) {
  proved require @is_cut(from) and @is_cut(to)

  claim terminates
  claim @start == old @start and @end == old @end
  claim every position: Int { @is_cut(position) == (old self).is_cut(position) }
  claim @high == if @misses(from, to) { old @high } else { max(old @high, level) }
  claim every cell in @start..@end {
    @at(cell)
      == if from <= cell < to { max((old self).at(cell), level) } else { (old self).at(cell) }
  }

  if @misses(from, to) or level <= @low { return }
  if @is_within(from, to) {
    (@low, @high) = (level, max(@high, level))
    return
  }

  edit halves = @halves else never
  halves.first.raise(from, to, level)
  halves.second.raise(from, to, level)
  @low = max(@low, min(halves.first.low, halves.second.low))
  @high = max(@high, level)
}

// The first cell in from..to whose level is below `limit`.
pub fn Levels.first_below(self, from: Int, to: Int, limit: Int) -> Int? {
  claim terminates
  claim if result is some(cell) {
    max(from, @start) <= cell < min(to, @end) and @at(cell) < limit
  }

  claim every cell in max(from, @start)..(result else min(to, @end)) { @at(cell) >= limit }

  if @misses(from, to) or @low >= limit { return none }
  halves = @halves else return max(from, @start)
  halves.first.first_below(from, to, limit) else halves.second.first_below(from, to, limit)
}

// The first cell in from..to whose level is at least `limit`.
pub fn Levels.first_reaching(self, from: Int, to: Int, limit: Int) -> Int? {
  claim terminates
  claim if result is some(cell) {
    max(from, @start) <= cell < min(to, @end) and @at(cell) >= limit
  }

  claim every cell in max(from, @start)..(result else min(to, @end)) { @at(cell) < limit }

  if @misses(from, to) or @high < limit { return none }
  if @low >= limit { return max(from, @start) }
  halves = try @halves
  halves.first.first_reaching(from, to, limit) else halves.second.first_reaching(from, to, limit)
}

// The last cell in from..to whose level is at least `limit`.
pub fn Levels.last_reaching(self, from: Int, to: Int, limit: Int) -> Int? {
  claim terminates
  claim if result is some(cell) {
    max(from, @start) <= cell < min(to, @end) and @at(cell) >= limit
  }

  claim every cell in max(from, @start)..min(to, @end) {
    @at(cell) < limit or result is some(last) and cell <= last
  }

  if @misses(from, to) or @high < limit { return none }
  if @low >= limit { return min(to, @end) - 1 }
  halves = try @halves
  halves.second.last_reaching(from, to, limit) else halves.first.last_reaching(from, to, limit)
}

// The greatest level in from..to, or `least` if that's greater.
pub fn Levels.highest(self, from: Int, to: Int, least: Int) -> Int {
  claim terminates
  claim result >= least
  claim every cell in max(from, @start)..min(to, @end) { @at(cell) <= result }
  claim result == least or any cell in max(from, @start)..min(to, @end) { @at(cell) == result }

  if @misses(from, to) or @high <= least { return least }
  prove @at(@peak()) == @high
  if @is_within(from, to) { return @high }
  halves = @halves else return @high
  halves.second.highest(from, to, halves.first.highest(from, to, max(least, @low)))
}

fn Levels.misses(self, from: Int, to: Int) -> Bool { max(from, @start) >= min(to, @end) }

fn Levels.is_within(self, from: Int, to: Int) -> Bool { from <= @start and @end <= to }
