// Short ways for tests to describe a table. Every column is 100 pixels wide.

import ../core/catalog { Column, Group, Item, Region }

pub fn column(id: Str) -> Item { :column(Column { id, width: 100 }) }
pub fn frozen(id: Str, region: Region) -> Item { :column(Column { id, width: 100, region }) }
pub fn group(id: Str, items: [Item]) -> Item { :group(Group { id, items: copy items }) }

pub fn inseparable(id: Str, items: [Item]) -> Item {
  :group(Group { id, items: copy items, is_inseparable: true })
}
