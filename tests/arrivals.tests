// Checks on random tables which region a new column starts in.

import random { Rng }
import tableheader { ColumnState, Region }
import ./world { Table, chance, pick, random_table, take_step, used_header }

// A table that has just gained columns.
data Growth {
  table: Table,
  // The old columns, before and after that.
  before: List<ColumnState>,
  after: List<ColumnState>,
  added: List<ColumnState>,
}

// The user has frozen or unfrozen about half of the groups first.
fn random_growth(edit rng: Rng) -> Growth? {
  table = random_table(edit rng)
  added = table.columns.keys().filter(_ => chance(edit rng, 3))
  earlier = table.changed(column => if added.has(column.id) { none } else { column })
  if earlier.columns.is_empty() { return none }

  var header = used_header(edit rng, earlier)
  for group in table.groups {
    if chance(edit rng, 2) {
      _ = take_step(edit header, :freeze(group, pick(edit rng, Region.all)))
    }
  }

  before = header.columns()
  header.set_columns(table.items)
  Growth {
    table,
    before,
    after: header.columns().filter(state => not added.has(state.id)),
    added: header.columns().filter(state => added.has(state.id)),
  }
}

test "new columns change no old column's place or region" (seed: u64) {
  var rng = random.new(seed)
  growth = random_growth(edit rng) else return

  // Rule 7's exception: a locked one takes its inseparable group back to where that's described.
  if growth.added.any(state => not growth.table.columns[state.id].can_move) { return }
  expect growth.after.map(state => (state.id, state.region))
    == growth.before.map(state => (state.id, state.region))
}

// Returns the old columns of a new one's innermost group that has any.
fn Growth.elders_of(self, id: Str) -> List<ColumnState> {
  for group in reverse @table.paths[id] {
    elders = @after.filter(state => @table.is_in(state.id, group))
    if not elders.is_empty() { return elders }
  }

  []
}

// The rule under Preferences in NOTES.md: a new column joins its elders if they're described in its
// region, and are all in one now.
fn Growth.region_of_elders(self, id: Str) -> Region? {
  elders = @elders_of(id)
  region = (try elders.first()).region
  joins = elders.all(elder => {
    elder.region == region and @table.columns[elder.id].region == @table.columns[id].region
  })

  if joins { region } else { none }
}

// The rule under Locks and default regions: if a new lock has taken an elder out of the region that
// the user put a whole group in, a new column joins those of the group that are still there.
fn Growth.region_of_unlocked(self, id: Str) -> Region? {
  regions_before = Map.of(@before, state => (state.id, state.region))
  if @elders_of(id).all(elder => elder.region == regions_before[elder.id]) { return none }

  unlocked = @after.filter(state => not @table.is_region_locked(state.id))
  for group in @table.paths[id] {
    members = @table.columns.values().filter(column => @table.is_in(column.id, group))
    is_described_apart = members.any(column => column.region != @table.columns[id].region)
    if is_described_apart or not @table.is_whole(group, @before) { continue }
    if unlocked.first_where(state => @table.is_in(state.id, group)) is some(first) {
      return first.region
    }
  }

  none
}

test "a new column starts in its group's region, or else where it's described" (seed: u64) {
  var rng = random.new(seed)
  growth = random_growth(edit rng) else return
  for ColumnState { id, region, .. } in growth.added {
    described = growth.table.columns[id].region
    if growth.table.is_region_locked(id) {
      expect region == described
    } else {
      expect region
        == (growth.region_of_unlocked(id) else growth.region_of_elders(id) else described)
    }
  }
}
