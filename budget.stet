// Decides when a call lists its rooms, and when it goes back to searching. A list costs a few whole
// sweeps, so it's only made where that's a small part of what the searches would cost.
//
// Work is counted in boxes swept, so a whole sweep of n boxes costs n. Nothing here affects an
// answer. After changing a number, compare the times that test/every_point.stet prints.

// What it costs for a search to sort a box, and for the list to gain a room. These are round
// estimates, and no measurement was recorded when they were chosen. A later one, on 5,000 to 50,000
// points scattered over 1920 by 1080, gave 1/120 to 1/50 for the first and 0.6 to 1.1 for the
// second.
const work_to_sort = 1.0 / 32.0
const work_to_add = 2.0

// The next three are choices and not measurements.

// The work of this many whole sweeps is too much to spend on searches. Making the list takes one or
// two, so a list that turns out to be useless adds little to the call.
const patience = 10.0

// After a list is given up, the searches' total work has to grow this many times before the next is
// made. So all the lists that are given up never add up to much.
const backoff = 3.0

// A new list may spend this share of what the remaining searches would cost on gaining rooms,
// before its lookups have saved anything.
const starting_credit_share = 1.0 / 8.0

pub type Budget {
  lookups_left: F64,
  searches: F64 = 0.0,
  spent: F64 = 0.0,  // This is the work of all the searches.
  spent_at_listing: F64 = 0.0,
  credit: F64 = 0.0,  // What may be spent on keeping the list up to date.
}

// For a call that will look for a room at most this many times.
pub fn Budget.new(lookups: Int) -> Budget { Budget { lookups_left: F64(lookups) } }

pub fn Budget.note_search(edit self, boxes: Size, swept: Size) {
  @lookups_left -= 1.0
  @searches += 1.0
  @spent += work_to_sort * F64(boxes) + F64(swept)
}

// Whether the searches have cost too much, and those that are left would too.
pub fn Budget.favors_list(self, boxes: Size) -> Bool {
  too_much = patience * F64(boxes)
  @spent > too_much and @forecast() > too_much and @spent > backoff * @spent_at_listing
}

pub fn Budget.note_listing(edit self) {
  @spent_at_listing = @spent
  @credit = min(@spent, starting_credit_share * @forecast())
}

// A lookup in the list saves a search.
pub fn Budget.note_lookup(edit self) {
  @lookups_left -= 1.0
  @credit += @average()
}

// How many rooms the list may gain before it's given up.
pub fn Budget.rooms_allowed(self) -> Int {
  (@credit / work_to_add).to_int_clamped(0, Int.max_value())
}

pub fn Budget.note_rooms_added(edit self, count: Size) { @credit -= work_to_add * F64(count) }

// The work of one search so far.
fn Budget.average(self) -> F64 { @spent / @searches }

// What the lookups that are left would cost as searches.
fn Budget.forecast(self) -> F64 { @average() * @lookups_left }
