// The cuts are uneven, so that some leaves hold several cells.
const cuts = [0, 1, 2, 5, 6, 9, 10, 12]

type CutIndex = Int where 0 <= it < 8
type Level = Int where 0 <= it <= 6
data Raise { one_end: CutIndex, other_end: CutIndex, level: Level }

test "every search agrees with a plain list of levels" (raises: List<Raise>, limit: Level) {
  var levels = Levels(cuts, 1), plain = List.filled(12, 1)
  for change in raises.first_items(8) {
    from = cuts[min(change.one_end, change.other_end)]
    to = cuts[max(change.one_end, change.other_end)]
    levels.raise(from, to, change.level)
    for cell in from..to { plain[cell] = max(plain[cell], change.level) }
  }

  for from in 0..=12 {
    for to in from..=12 {
      cells = List.filled_by(to - from, i => from + i)
      reaching = cells.filter(cell => plain[cell] >= limit)
      expect levels.first_below(from, to, limit) == cells.filter(c => plain[c] < limit).first()
      expect levels.first_reaching(from, to, limit) == reaching.first()
      expect levels.last_reaching(from, to, limit) == reaching.last()
      expect levels.highest(from, to, limit) == max(plain[from..to].max() else limit, limit)
    }
  }
}

test "raising everything doesn't lower what was higher" {
  var levels = Levels(cuts, 0)
  levels.raise(5, 6, 9)
  levels.raise(0, 12, 4)
  expect levels.highest(0, 5, 0) == 4 and levels.highest(0, 12, 0) == 9
  expect levels.first_below(0, 12, 4) is none
}
