// Works out what has happened to each column since the last description.

import ./catalog { Catalog }
import ./preferences { Limit, Membership, Preferences, limit_of, saved_places }

// How a column comes to be in the table.
pub type Presence =
  // It was in the last table.
  | stayed
  // It's back among columns that it was last seen with, and no lock or default has changed. So its
  // saved place is still good.
  | came_straight_back
  // It's back in a table that has changed, and may need another place.
  | returned
  // The preferences have no place, region or group for it.
  | new

pub data History {
  presence: Presence,
  // The lock and the default region that it had, if either has changed. A new column has none.
  former_limit: Limit? = none,
}

pub fn History.has_stayed(self) -> Bool { @presence == :stayed }
pub fn History.has_changed_limit(self) -> Bool { @former_limit is not none }

// Whether the description gives a column no reason of its own to move.
pub fn History.is_steady(self) -> Bool {
  @presence is :stayed | :came_straight_back and not @has_changed_limit()
}

// Returns the history of each of the catalog's columns. The membership has to be the last table's.
pub fn histories_of(
  catalog: Catalog,
  preferences: Preferences,
  membership: Membership,
) -> List<History> {
  var histories = listed_in(catalog, membership.present)
    .map(was_there => History { presence: if was_there { :stayed } else { :new } })
  find_returns(catalog, preferences, membership, edit histories)
  if membership.limits is some(limits) { find_changed_limits(catalog, limits, edit histories) }

  if have_come_straight_back(catalog, membership, histories) {
    for edit history in histories {
      if history.presence == :returned { history.presence = :came_straight_back }
    }
  }

  histories
}

// Of the columns that weren't in the last table, marks those that the preferences know.
fn find_returns(
  catalog: Catalog,
  preferences: Preferences,
  membership: Membership,
  edit histories: [History],
) {
  if histories.all(history => history.has_stayed()) { return }
  saved = saved_places(catalog, preferences)
  for column, edit history in histories {
    if history.has_stayed() { continue }
    is_known = not saved[column].is_empty() or catalog.paths[column].any(group => {
      membership.groups.get(catalog.nodes[group].id)?.has(catalog.columns[column].id) == true
    })

    if is_known { history.presence = :returned }
  }
}

fn find_changed_limits(catalog: Catalog, limits: Map<Text, Limit>, edit histories: [History]) {
  var were_locked = Set<Size>()
  for number, column in catalog.columns {
    former = limits.get(column.id) else Limit {}
    if histories[number].presence == :new or former == limit_of(column) { continue }
    histories[number].former_limit = former
    if not former.can_move { were_locked.add(catalog.block(number, none)) }
  }

  // A lock also applied to all that are inseparable from its column.
  for block in were_locked {
    for column in catalog.nodes[block].first..catalog.nodes[block].end {
      edit history = histories[column]
      if history.presence == :new { continue }
      former = history.former_limit else limit_of(catalog.columns[column])
      history.former_limit = Limit { ..former, can_move: false }
    }
  }
}

fn have_come_straight_back(catalog: Catalog, membership: Membership, histories: [History]) -> Bool {
  histories.any(history => history.presence == :returned)
    and not histories.any(history => history.has_changed_limit())
    and were_together(catalog, membership, histories)
}

// Whether all the columns that aren't new were in the earlier table.
pub fn were_together(catalog: Catalog, membership: Membership, histories: [History]) -> Bool {
  for column, was_there in listed_in(catalog, membership.earlier) {
    if not was_there and histories[column].presence != :new { return false }
  }

  true
}

// Returns whether each of the catalog's columns is among these.
fn listed_in(catalog: Catalog, ids: [Text]) -> List<Bool> {
  var listed = List.filled(catalog.columns.size, false)
  for id in ids {
    if catalog.find_column(id) is some(column) { listed[column] = true }
  }

  listed
}
