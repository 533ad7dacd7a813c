// A row of numbered cells, each with a level that only rises. It's kept as a segment tree, so
// raising or searching any range of cells takes logarithmic time.

// The cells in start..end. Raising all of them only changes this node and not its halves, so a
// cell's level is the greatest `low` on the way down to it.
pub type Levels {
  pub readonly start: Int,
  pub readonly end: Int,
  low: Int,
  high: Int,
  halves: Box<Halves>?,
}

type Halves { first: Levels, second: Levels }

// The cells from the first cut up to the last, all at one level. The cuts have to be increasing,
// and a range that's raised later has to start and end at a cut.
pub fn Levels.new(cuts: [Int], level: Int) -> Levels {
  require cuts.size >= 2

  middle = cuts.size / 2
  halves = if cuts.size == 2 {
    none
  } else {
    Box.of(Halves {
      first: Levels(cuts[..middle + 1], level),
      second: Levels(cuts[middle..], level),
    })
  }

  Levels { start: cuts[0], end: cuts[cuts.size - 1], low: level, high: level, halves }
}

// Raises the cells in from..to that are below `level` up to it.
pub fn Levels.raise(edit self, from: Int, to: Int, level: Int) {
  if @misses(from, to) or level <= @low { return }
  @high = max(@high, level)
  if @is_within(from, to) {
    @low = level
    return
  }

  edit halves = @halves else panic("a range that's raised starts and ends at a cut")
  halves.first.raise(from, to, level)
  halves.second.raise(from, to, level)
  @low = max(@low, min(halves.first.low, halves.second.low))
}

// The first cell in from..to whose level is below `limit`.
pub fn Levels.first_below(self, from: Int, to: Int, limit: Int) -> Int? {
  if @misses(from, to) or @low >= limit { return none }
  halves = @halves else return max(from, @start)
  halves.first.first_below(from, to, limit) else halves.second.first_below(from, to, limit)
}

// The first cell in from..to whose level is at least `limit`.
pub fn Levels.first_reaching(self, from: Int, to: Int, limit: Int) -> Int? {
  if @misses(from, to) or @high < limit { return none }
  if @low >= limit { return max(from, @start) }
  halves = try @halves
  halves.first.first_reaching(from, to, limit) else halves.second.first_reaching(from, to, limit)
}

// The last cell in from..to whose level is at least `limit`.
pub fn Levels.last_reaching(self, from: Int, to: Int, limit: Int) -> Int? {
  if @misses(from, to) or @high < limit { return none }
  if @low >= limit { return min(to, @end) - 1 }
  halves = try @halves
  halves.second.last_reaching(from, to, limit) else halves.first.last_reaching(from, to, limit)
}

// The greatest level in from..to, or `least` if that's greater.
pub fn Levels.highest(self, from: Int, to: Int, least: Int) -> Int {
  if @misses(from, to) or @high <= least { return least }
  if @is_within(from, to) { return @high }
  halves = @halves else return @high
  halves.second.highest(from, to, halves.first.highest(from, to, max(least, @low)))
}

fn Levels.misses(self, from: Int, to: Int) -> Bool { max(from, @start) >= min(to, @end) }

fn Levels.is_within(self, from: Int, to: Int) -> Bool { from <= @start and @end <= to }
