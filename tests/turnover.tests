// Checks on random sessions that columns which come and go don't disturb the others.

import random { Rng }
import tableheader { Column, Header, Region }
import ./world {
  Table, busy_step, chance, describe, options, pick, places, random_table, some_of, take_step,
  visible, whole_table,
}

// A header whose table has some of all the columns. `seen` has those that it has ever had.
data Session { all: Table, table: Table = Table {}, seen: Set<Text> = Set(), header: Header }

fn Session.new(take all: Table) -> Session { Session { all, header: Header.new([], 200, options) } }

fn Session.describe(edit self, edit rng: Rng, take table: Table) {
  describe(edit rng, edit @header, table)
  @seen.extend(table.columns.keys())
  @table = table
}

// The user may do anything. Once they've moved something, they mostly do nothing.
fn Session.play(edit self, edit rng: Rng) {
  if @table.columns.is_empty() { return }
  if not @header.preferences().order.is_empty() and not chance(edit rng, 4) { return }
  for _ in 0..rng.below(16) { _ = take_step(edit @header, busy_step(edit rng, @table)) }
  _ = @header.handle(:cancel)
}

// Returns a next table that has lost some columns and gained some new ones, and that none returns
// to.
fn Session.rolled(self, edit rng: Rng) -> Table {
  @all.changed(column => {
    is_picked = chance(edit rng, 3)
    is_kept = @table.columns.has(column.id) and not is_picked
    if is_kept or (is_picked and not @seen.has(column.id)) { column } else { none }
  })
}

fn visible_places(header: Header, among: Header) -> List<(Text, Region)> {
  places(header).filter(((id, _)) => {
    [header, among].all(each => visible(each).any(state => state.id == id))
  })
}

test "when columns only leave or are new, the others keep their order and regions" (seed: u64) {
  var rng = random.new(seed)
  var session = Session.new(Table {})
  for _ in 0..60 {
    if session.seen.size == session.all.columns.size and chance(edit rng, 3) {
      session = Session.new(random_table(edit rng))
    }

    if chance(edit rng, 5) { session.describe(edit rng, some_of(edit rng, session.all)) }
    session.play(edit rng)
    before = copy session
    session.describe(edit rng, session.rolled(edit rng))

    // A locked column keeps its inseparable group in its region while it's in the table.
    checked = before.table.columns.keys()
      .filter(id => before.table.is_region_locked(id) == session.table.is_region_locked(id))
    expect visible_places(session.header, before.header).filter(place => checked.has(place.0))
      == visible_places(before.header, session.header).filter(place => checked.has(place.0))
  }
}

test "a new column never follows one that was frozen or unfrozen apart from its group" (seed: u64) {
  var rng = random.new(seed)
  all = whole_table(edit rng)
    .changed(column => { Column { ..column, can_move: true, is_hidden: false } })

  for id in all.columns.keys().filter(id => all.block_of(id) == id) {
    var session = Session.new(all)
    session.describe(edit rng, some_of(edit rng, all))
    _ = take_step(edit session.header, :freeze(id, pick(edit rng, Region.all)))
    group = all.paths[id].get(all.paths[id].size - 2) else continue
    if all.is_whole(group, session.header.columns()) { continue }

    for _ in 0..4 {
      session.describe(edit rng, session.rolled(edit rng))
      for (other, region) in places(session.header) {
        expect other == id or region == all.columns[other].region
      }
    }
  }
}

test "if columns leave and come straight back, the table's columns are as they were" (seed: u64) {
  var rng = random.new(seed)
  var session = Session.new(random_table(edit rng))
  for _ in 0..30 {
    session.describe(edit rng, some_of(edit rng, session.all))
    session.play(edit rng)

    // Either new ones take their place for that while, or they leave in two goes.
    var away = copy session
    if chance(edit rng, 2) {
      away.describe(edit rng, away.rolled(edit rng))
    } else {
      for _ in 0..2 {
        away.describe(edit rng, away.table.changed(each => if chance(edit rng, 4) {
          none
        } else {
          each
        }))
      }
    }

    away.describe(edit rng, session.table)
    expect away.header.columns() == session.header.columns()
  }
}
