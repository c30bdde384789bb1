// The columns that the table is sorted by.

import json { Json }

pub type Direction = ascending | descending
pub data SortKey is Json { id: Text, direction: Direction }

pub SortKey is Shown {
  fn text(self) -> Text { "{json.quote(@id)} {@direction}" }
}

// The first key has the highest priority.
pub type SortList { pub readonly keys: List<SortKey> = [] }
  // No column is in the list twice.
  claim every i in 0..@keys.size {
    every j in 0..i { @keys[i].id != @keys[j].id }
  }

// If a column is named twice, its first key counts, since a later one could never break a tie.
pub fn SortList.new(keys: [SortKey]) -> SortList {
  var list = SortList { keys: [] }
  for key in keys {
    if list.find(key.id) is none { list.keys.push(key) }
  }

  list
}

pub fn SortList.find(self, id: Str) -> Size? { try @keys.find_where(key => key.id == id) }

// Does what a click does: a column goes from unsorted to its first direction, then to the other
// one, and then back to unsorted.
pub fn SortList.cycle(edit self, id: Str, first: Direction, keeps_others: Bool) {
  spec before = old @keys
  spec at = before.find_where(key => key.id == id)

  // A column that's added comes last, and the others keep their order and their directions.
  claim if keeps_others {
    match at {
      none => @keys == before + [SortKey { id, direction: first }]
      some(i) => if before[i].direction == first {
        @keys == before.with_item_at(i, SortKey { id, direction: opposite(first) })
      } else {
        @keys == before.without(i)
      }
    }
  }

  claim if not keeps_others {
    match at {
      none => @keys == [SortKey { id, direction: first }]
      some(i) => if before[i].direction == first {
        @keys == [SortKey { id, direction: opposite(first) }]
      } else {
        @keys.is_empty()
      }
    }
  }

  if not keeps_others {
    @keys = if @find(id) is some(i) { [@keys[i]] } else { [] }
  }

  match @find(id) {
    none => @keys.push(SortKey { id, direction: first })
    some(i) if @keys[i].direction == first => @keys[i].direction = opposite(first)
    some(i) => @keys.remove(i)
  }
}

fn opposite(direction: Direction) -> Direction {
  claim result != direction

  if direction == :ascending { :descending } else { :ascending }
}
