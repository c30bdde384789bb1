// An order and regions that are being changed to make groups whole, and what they give so far.

import ./catalog { Catalog }
import ./ordering { in_order }
import ./pieces { Piece, pieces_of }
import ./preferences { ColumnPreference, Membership, Preferences, by_column, own_region, ranks_of }
import ./restoring { restored_slots }
import ./saving { Placement, relocate }
import ./slots { Slot }

pub data Arrangement { slots: List<Slot>, pieces: List<List<Piece>> }

pub fn Arrangement.new(catalog: Catalog, take slots: List<Slot>) -> Arrangement {
  pieces = pieces_of(catalog, slots)
  Arrangement { slots, pieces }
}

pub fn Arrangement.is_whole(self) -> Bool { @pieces.all(pieces => pieces.size <= 1) }

// Returns the slots in each of a group's pieces.
pub fn Arrangement.runs(self, group: Size) -> List<[Slot]> {
  @pieces[group].map(piece => piece.of(@slots))
}

// What the preferences say of each column so far, and what they give.
pub data Draft {
  saved: List<ColumnPreference>,
  ranks: List<Size?>,
  seen: Arrangement,
  // Only the columns that have a saved place, each in that place and in its own region. In `seen`,
  // a returning column may have drawn new ones or its inseparable group after it.
  listed: Arrangement,
  // The number of times that the preferences have changed.
  revision: Int = 0,
}

pub fn Draft.new(catalog: Catalog, preferences: Preferences, take slots: List<Slot>) -> Draft {
  (saved, ranks) = (by_column(catalog, preferences), ranks_of(catalog, preferences))
  listed = slots
    .filter(slot => ranks[slot.column] is not none)
    .map(slot => {
      if catalog.is_region_locked(slot.column) { return slot }
      Slot { ..slot, region: own_region(catalog, saved, slot.column) }
    })
    .sorted_by(slot => (Int(slot.region), ranks[slot.column] else 0))
  seen = Arrangement.new(catalog, slots)
  Draft { saved, ranks, seen, listed: Arrangement.new(catalog, listed) }
}

// Saves the placements in the preferences that the draft was made from, and brings it up to date.
pub fn Draft.apply(
  edit self,
  catalog: Catalog,
  edit preferences: Preferences,
  membership: Membership,
  placements: [Placement],
) {
  if placements.is_empty() { return }
  (order, columns) = (preferences.order, preferences.columns)
  relocate(catalog, edit preferences, @seen.slots, placements)
  if preferences.order == order and preferences.columns == columns { return }
  slots = restored_slots(catalog, preferences, membership)
  self = Draft { ..Draft.new(catalog, preferences, slots), revision: @revision + 1 }
}

pub fn Draft.rank_of(self, slot: Slot) -> Size {
  @ranks[slot.column] else panic("the column has a saved place")
}

// A group's columns that keep their saved places, and those that give theirs up, in its region.
pub data Joining {
  settled: List<Slot>,
  joiners: List<Slot>,
  // Only a lock or a default has put the group in that region.
  is_default: Bool = false,
}

// Puts each joiner beside its described neighbor among its group's settled columns.
pub fn placements_of(catalog: Catalog, draft: Draft, joinings: [Joining]) -> List<Placement> {
  var ranks = copy draft.ranks, placements = List<Placement>()
  for Joining { settled, joiners, is_default } in joinings {
    for slot in joiners { ranks[slot.column] = none }
    ordered = in_order(catalog, (settled + joiners).sorted_by(slot => slot.column), ranks)
    var anchor = ordered.find_where(slot => ranks[slot.column] is not none)
    for at, slot in ordered {
      if ranks[slot.column] is not none {
        anchor = at
      } else {
        place = anchor.map(other => (draft.rank_of(ordered[other]), at - other))
        crosses = slot.region != own_region(catalog, draft.saved, slot.column)
        placements.push(Placement { slot, place, is_default: is_default and crosses })
      }
    }
  }

  placements
}
