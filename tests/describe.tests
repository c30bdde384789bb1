// Short ways for tests to describe a table. Every column is 100 pixels wide.

import json
import tableheader {
  Column, Coordinate, Group, Header, Item, Outcome, Pointer, Preferences, Region,
}

pub fn column(id: Str) -> Item { :column(Column { id, width: 100 }) }
pub fn columns(ids: Str) -> List<Item> { ids.words().map(id => column(id)) }
pub fn frozen(id: Str, region: Region) -> Item { :column(Column { id, width: 100, region }) }
pub fn group(id: Str, items: [Item]) -> Item { :group(Group { id, items: copy items }) }

pub fn inseparable(id: Str, items: [Item]) -> Item {
  :group(Group { id, items: copy items, is_inseparable: true })
}

pub fn summarized(id: Str, summary: Str, items: [Item], is_collapsed: Bool = false) -> Item {
  :group(Group { id, items: copy items, summary, is_collapsed })
}

// Reads a description such as "Store Q1(Jan Feb) Notes". After a column's id, ! locks it, ~ hides
// it, and < or > describes it as frozen on that side. After a group's, = makes it inseparable.
pub fn items_of(text: Str) -> List<Item> {
  var open: List<Group> = [Group { id: "", items: [] }]
  for word in text.replace("(", "( ").replace(")", " )").words() {
    id = word.trim_chars(marks)
    if word.ends_with("(") {
      open.push(Group { id, items: [], is_inseparable: word.has('=') })
      continue
    }

    region: Region = if word.has('<') { :left } else if word.has('>') { :right } else { :scrolling }
    item: Item = if word == ")" {
      :group(open.pop() else panic("the brackets match"))
    } else {
      :column(Column {
        id,
        width: 100,
        region,
        is_hidden: word.has('~'),
        can_move: not word.has('!'),
      })
    }

    open[open.size - 1].items.push(item)
  }

  open[0].items
}

const marks = ascii_set("(=!~<>")

pub fn header_of(description: Str, width: u16 = 2000) -> Header {
  Header.new(items_of(description), width)
}

// Saves a header's preferences as JSON, and restores them into a new one.
pub fn reloaded(header: Header, description: Str) -> Header {
  var later = header_of(description)
  later.restore(json.decode<Preferences>(json.encode(header.preferences())))
  later
}

// Gives a header new columns, and returns their order. The test runs both ways at each call: by
// set_columns, and by restoring into a new header.
pub fn redescribe(edit header: Header, description: Str) -> ignorable Text {
  if each(false, true) {
    header = reloaded(header, description)
  } else {
    header.set_columns(items_of(description))
  }

  order(header)
}

// Returns the visible columns in order, with a bar at each freeze line, as in "a | b c |".
pub fn order(header: Header) -> Text {
  Region.all
    .map(region => {
      header.columns()
        .filter(state => state.region == region and not state.is_hidden)
        .map(state => state.id)
        .join(" ")
    })
    .join(" | ")
    .trim()
}

pub fn sorting(header: Header) -> Text {
  header.sort_keys().map(key => "{key.id} {key.direction.name}").join(", ")
}

// Presses at the first x, drags through the others, and releases at the last.
pub fn stroke(edit header: Header, y: Coordinate, xs: [Coordinate]) -> Outcome {
  _ = header.handle(:press(Pointer { x: xs[0], y }))
  for x in xs[1..] { _ = header.handle(:drag(Pointer { x, y })) }
  header.handle(:release(Pointer { x: xs[xs.size - 1], y }))
}
