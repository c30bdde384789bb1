// What the user has chosen, in a form that outlives the description of the columns.

import json { Json }
import ./catalog { Catalog, Column, Length, Region }
import ./sorting { SortKey }

// A field that's none is left to the description, so a later change of its default takes effect.
pub data ColumnPreference is Json {
  id: Text,
  width: Length? = none,
  region: Region? = none,
  is_hidden: Bool? = none,
  // The column that a hidden one stays with.
  neighbor: Text? = none,
  // The neighbor that it had until that one left the table, and takes back when it returns.
  old_neighbor: Text? = none,
  // A group that the user has split with this hidden column.
  inside: Text? = none,
  // This is true if a hidden column had been parted from its group, which has come next to it
  // since.
  is_apart: Bool? = none,
  // This is true if a hidden column already had another neighbor than the rest of its hidden group.
  keeps_neighbor: Bool? = none,
}

// What a description says about where a column may be.
pub data Limit is Json { region: Region = :scrolling, can_move: Bool = true }

// Which columns are in the table, and which the user has left with their groups, so that one which
// returns can rejoin its own.
pub data Membership is Json {
  // The columns that are in the table.
  present: List<Text> = [],
  // Those that were in it before some left, for as long as they can simply come back.
  earlier: List<Text> = [],
  // For each group, the columns that have been seen in it, whether or not they're in the table now.
  // A column is true if it's a member, and false if it has been parted from the group. A lock or a
  // default region parts none.
  groups: Map<Text, Map<Text, Bool>> = Map(),
  // The hidden members that couldn't follow their group, and haven't been with it since.
  left_behind: Set<Text> = Set(),
  // Each column's limit when it was last in the table, unless that was the default one. This is
  // none in older preferences.
  limits: Map<Text, Limit>? = none,
  // The columns whose places in the order are open, as open_places.stet explains.
  open: Set<Text> = Set(),
  // The columns that have come or returned to the table since the last move or freeze.
  latecomers: Set<Text> = Set(),
}

pub data Preferences is Json {
  // This is empty until the user moves or freezes something.
  order: List<Text> = [],
  columns: List<ColumnPreference> = [],
  sort: List<SortKey> = [],
  // This is none until there's an order, and a group or an absent column. Older preferences lack
  // it.
  membership: Membership? = none,
  // Whether each group that the user has collapsed or expanded is collapsed, even if it can't be
  // for now. This is none until there's such a group.
  collapsed: Map<Text, Bool>? = none,
}

pub fn limit_of(column: Column) -> Limit {
  Limit { region: column.region, can_move: column.can_move }
}

// Returns a preference for each of the catalog's columns, which is empty if none was saved.
pub fn by_column(catalog: Catalog, preferences: Preferences) -> List<ColumnPreference> {
  var found = catalog.columns.map(column => ColumnPreference { id: column.id })
  for preference in preferences.columns {
    if catalog.find_column(preference.id) is some(column) { found[column] = preference }
  }

  found
}

// Returns a column's region before any limit or group has its say. `saved` is from by_column.
pub fn own_region(catalog: Catalog, saved: [ColumnPreference], column: Size) -> Region {
  saved[column].region else catalog.columns[column].region
}

// Returns where each of the catalog's columns comes in the saved order, if it's there.
pub fn ranks_of(catalog: Catalog, preferences: Preferences) -> List<Size?> {
  var ranks = List<Size?>.filled(catalog.columns.size, none)
  for rank, id in reverse preferences.order {
    if catalog.find_column(id) is some(column) { ranks[column] = rank }
  }

  ranks
}

// Where the preferences put a column. Its rank is its place in the saved order.
pub data SavedPlace { rank: Size?, region: Region? = none }

// A column with neither is placed as a new one.
pub fn SavedPlace.is_empty(self) -> Bool { @rank is none and @region is none }

// Returns a place for each of the catalog's columns.
pub fn saved_places(catalog: Catalog, preferences: Preferences) -> List<SavedPlace> {
  var places = ranks_of(catalog, preferences).map(rank => SavedPlace { rank })
  for saved in preferences.columns {
    if catalog.find_column(saved.id) is some(column) { places[column].region = saved.region }
  }

  places
}
