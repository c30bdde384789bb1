// Checks on random tables what's left after a trip to a description in which some of the columns
// are absent and others are locked.

import random { Rng }
import tableheader { Column, Header, Region }
import ./world {
  Step, Table, as_saved, chance, collapsed_over, places, random_step, random_table, rearranged,
  split_groups, take_step, visible,
}

data Trip {
  home: Table,
  away: Table,
  // The header as it left home, and as it is now.
  start: Header,
  header: Header,
  // The locked columns whose regions the user may have taken back meanwhile.
  taken_back: List<Text> = [],
}

// Returns a trip whose header has just been given the other description.
fn random_trip(edit rng: Rng) -> Trip? {
  home = random_table(edit rng)
  start = rearranged(edit rng, home)
  away = home.changed(column => {
    if chance(edit rng, 4) { return none }
    Column { ..column, can_move: column.can_move and not chance(edit rng, 5) }
  })

  if away.columns.is_empty() { return none }
  var header = copy start
  header.set_columns(away.items)
  Trip { home, away, start, header }
}

// Whether the user can move and freeze a column during the trip.
fn Trip.is_in_play(self, id: Str) -> Bool {
  @away.columns.has(id) and not @away.is_region_locked(id)
}

fn Trip.play(edit self, edit rng: Rng) {
  locked = places(@start).filter(((id, _)) => @away.columns.has(id) and not @is_in_play(id))
  for _ in 0..20 {
    (earlier, step) = (@header, random_step(edit rng, @away))
    if take_step(edit @header, step) is not none { continue }
    for (id, region) in locked {
      if takes_back(@away, earlier, @header, step, id, region) { @taken_back.push(id) }
    }
  }
}

// Whether an accepted step may have replaced the region that the user had chosen for a locked
// column.
fn takes_back(
  table: Table,
  before: Header,
  after: Header,
  step: Step,
  id: Str,
  region: Region,
) -> Bool {
  has_moved = places(after) != places(before)
  named = match step {
    :freeze(node, _) | :move(node, _, _) => node
    :event(_) if has_moved => after.focused() else return false
    :freeze_up_to(_, side) if has_moved => {
      frozen: Region = if side == :left { :left } else { :right }
      inward = if side == :left { places(before) } else { places(before).reversed() }
      at = inward.find_where(place => place.0 == id) else panic("it's in the table")
      is_within = visible(after)
        .any(state => state.region == frozen and inward[at..].any(place => place.0 == state.id))
      return is_within != (region == frozen)
    }
    else => return false
  }

  whole = collapsed_over(table, before, named)
  table.columns.any(
    (other, _) => table.is_in(other, whole) and table.is_in(other, table.block_of(id))
  )
}

// Whether a column is in a split group, and a lock or a default that may have split it has left.
fn Trip.has_lost_cause_of_split(self, id: Str) -> Bool {
  split_groups(@home, @start.columns()).filter(group => @home.is_in(id, group)).any(group => {
    members = @home.columns.values().filter(column => @home.is_in(column.id, group))
    stayers = members.filter(column => @away.columns.has(column.id))
    leavers = members.filter(column => not @away.columns.has(column.id))
    leavers.any(
      gone => @home.is_region_locked(gone.id) or stayers.all(kept => kept.region != gone.region)
    )
  })
}

test "when columns leave or are locked, the others keep their order and regions" (seed: u64) {
  var rng = random.new(seed)
  trip = random_trip(edit rng) else return

  // Rule 7 gives way to rule 8, which may join a group once what split it is gone.
  checked = trip.away.columns.keys()
    .filter(id => trip.is_in_play(id) and not trip.has_lost_cause_of_split(id))
  expect places(trip.header).filter(place => checked.has(place.0))
    == places(trip.start).filter(place => checked.has(place.0))
}

// Returns the groups that have a visible locked column, and that what's saved would split at home.
fn Trip.groups_to_mend(self) -> List<Text> {
  locked = visible(@header).filter(state => not @is_in_play(state.id))
  split_groups(@home, as_saved(@header, @home).columns())
    .filter(group => locked.any(state => @home.is_in(state.id, group)))
}

test "what's moved while other columns are absent or locked stays so afterward" (seed: u64) {
  var rng = random.new(seed)
  var trip = random_trip(edit rng) else return
  trip.play(edit rng)
  (home, to_mend) = (trip.home, trip.groups_to_mend())

  // Rule 7 gives way to rule 2 if a locked column returns to an inseparable group, and to rule 8 if
  // a hidden column has to join the unlocked ones of its group.
  chosen = trip.header.columns()
    .filter(state => trip.is_in_play(state.id) and not home.is_region_locked(state.id))
    .filter(state => not (state.is_hidden and to_mend.any(group => home.is_in(state.id, group))))
    .map(state => (state.id, state.region))
  trip.header.set_columns(home.items)
  expect places(trip.header).filter(place => chosen.has(place)) == chosen
}

// Whether the user could move a column's inseparable group, or took back its region.
fn Trip.may_have_chosen_anew(self, id: Str) -> Bool {
  @away.columns.keys()
    .filter(other => @home.is_in(other, @home.block_of(id)))
    .any(other => @is_in_play(other) or @taken_back.has(other))
}

// Whether a column that's home again is in the region of its group's columns that were in play. One
// that was only locked may have joined any of them.
fn Trip.has_joined(self, id: Str, group: Str) -> Bool {
  regions = Map.of_pairs(places(@header))
  others = regions.keys().filter(other => @home.is_in(other, group) and @is_in_play(other))
  others.all(other => regions[other] == regions[id])
    or (@away.columns.has(id) and others.any(other => regions[other] == regions[id]))
}

test "columns that leave or are locked get their regions back, even after other moves" (seed: u64) {
  var rng = random.new(seed)
  var trip = random_trip(edit rng) else return
  trip.play(edit rng)
  home = trip.home
  saved = as_saved(trip.header, home)
  trip.header.set_columns(home.items)
  for (id, region) in places(trip.start) {
    // One that left from its described region returns as a new one, which arrivals.tests covers.
    if not trip.away.columns.has(id) and region == home.columns[id].region { continue }
    if trip.may_have_chosen_anew(id) { continue }

    // By rule 7, the region is still saved.
    expect places(saved).has((id, region))

    // By rule 8, the column gives it up only to join a group that it would split.
    would_split = home.paths[id].filter(group => not home.is_whole(group, saved.columns()))
    expect places(trip.header).has((id, region))
      or would_split.any(group => trip.has_joined(id, group))
  }
}
