// Times each kind of call on a table with three rows of headers. The argument is its number of
// columns, in hundreds.

import tableheader { Column, ColumnPreference, Group, Header, Item, Place, Pointer, Preferences }

fn describe_columns(hundreds: Int, per_group: Int) -> List<Item> {
  List.filled_by(hundreds, outer => {
    items = List.filled_by(10, inner => {
      id = "{outer}.{inner}"
      columns = List.filled_by(per_group, n => Item.column(Column { id: "{id}.{n}" }))
      Item.group(Group { id, items: columns, is_inseparable: inner % 2 == 0 })
    })

    Item.group(Group { id: "{outer}", items })
  })
}

// Collapses each group that ends in a column to that column.
fn summarized(items: [Item]) -> List<Item> {
  items.map(item => {
    :group(group) = item else return item
    summary = if group.items.last() is some(:column(column)) { some(column.id) } else { none }
    inner = summarized(group.items)
    Item.group(Group { ..group, items: inner, summary, is_collapsed: summary is not none })
  })
}

// Locks the first column of each group that has columns.
fn locked(items: [Item]) -> List<Item> {
  List.filled_by(items.size, at => match items[at] {
    :column(column) => Item.column(Column { ..column, can_move: at > 0 })
    :group(group) => Item.group(Group { ..group, items: locked(group.items) })
  })
}

fn time<E>(title: Str, work: fn(Int) fails E, rounds: Int = 20) fails E {
  start = Clock.monotonic()
  for round in 0..rounds { work(round) }
  Console.print("{title.pad_end(20)}{((Clock.monotonic() - start) / rounds).micros()} us")
}

fn main() -> u8 {
  hundreds = Env.args().first()?.to_int() else 0
  if hundreds < 2 {
    Log.line("usage: bench HUNDREDS_OF_COLUMNS (2 or more)")
    return 2
  }

  var header = Header.new(describe_columns(hundreds, 10), 1920)
  time("scroll", round => {
    header.scroll_to(round * hundreds * 500)
    _ = header.frame()
  })

  header.scroll_to(0)
  for (title, x) in [("resize drag", i32(120)), ("move drag", 60)] {
    _ = header.handle(:press(Pointer { x, y: 70 }))
    time(title, round => {
      _ = header.handle(:drag(Pointer { x: 500 + round, y: 70 }))
      _ = header.frame()
    })

    _ = header.handle(:cancel)
  }

  time("move", round => header.move("{round % 2}", :after("{hundreds - 1}")))
  time("hide and show", round => if round % 2 == 0 { header.hide("1") } else { header.show("1") })

  // Every other column is hidden, and has to follow its neighbor.
  var sparse = copy header
  hidden =
    header.columns().chunks(2).map(pair => ColumnPreference { id: pair[1].id, is_hidden: true })
  sparse.restore(Preferences { columns: hidden })
  time("move, half hidden", round => sparse.move("{round % 2}", :after("{hundreds - 1}")))

  // Nearly every column changes its region each time.
  var wide = copy sparse
  wide.set_width(0x7fff_ffff)
  time("freeze up to", round => {
    wide.freeze_up_to(if round % 2 == 0 { "{hundreds - 1}" } else { "0" }, :left)
  })

  var folded = Header.new(summarized(describe_columns(hundreds, 10)), 1920)
  time("expand, collapse", round => if round % 2 == 0 {
    folded.expand("1.1")
  } else {
    folded.collapse("1.1")
  })

  time("move a stand-in", round => folded.move("0.{round % 2}.9", :after("{hundreds - 1}")))

  versions = [describe_columns(hundreds, 9), describe_columns(hundreds, 11)]
  time("set_columns", round => header.set_columns(versions[round % 2]))

  // Two columns return to every inner group, and have to leave the side that they were frozen on.
  years = versions.map(items => [Item.group(Group { id: "all", items })])
  var returning = Header.new(years[1], 0x7fff_ffff)
  returning.freeze("all", :left)
  returning.set_columns(years[0])
  returning.freeze("all", :scrolling)
  stale = returning.preferences()
  returning.set_columns(years[1])
  time("many rejoin", _ => returning.restore(stale), rounds: 4)

  // A move saves the order while a lock splits every group, so each has to be put together again.
  returning.freeze("all", :left)
  returning.set_columns(locked(years[1]))
  returning.move("0.1.1", :after("0.1.2"))
  split = returning.preferences()
  returning.set_columns(years[1])
  time("many unlocked", _ => returning.restore(split), rounds: 4)

  // A column returns, so the places of all that came meanwhile are worked out again.
  extra = [Item.column(Column { id: "extra" })]
  var rolling = Header.new(years[0][..] + extra, 1920)
  rolling.move("extra", :before("all"))
  rolling.set_columns(years[1])
  open = rolling.preferences()
  rolling.set_columns(years[1][..] + extra)
  time("many open places", _ => rolling.restore(open), rounds: 4)

  // Each new column has to find the far end of one large group.
  large = Item.group(Group { id: "large", items: versions[0] })
  added = List.filled_by(hundreds * 10, n => Item.column(Column { id: "new {n}" }))
  header.set_columns([large])
  header.restore(Preferences {})
  header.move("{hundreds - 1}", :before("0"))
  grown: List<List<Item>> = [[large][..] + added, [large]]
  time("many new columns", round => header.set_columns(grown[round % 2]))

  // Each new column has to get clear of a long run of hidden ones, on either side of their
  // neighbor.
  flat = List.filled_by(hundreds * 100, n => Item.column(Column { id: "flat {n}" }))
  tables = [flat.chunks(2).map(pair => pair[0]), flat].map(items => {
    [Item.group(Group { id: "flat", items })][..] + added[..2]
  })

  for (title, place) in [
    ("new, hidden before", Place.before("new 1")),
    ("new, hidden after", Place.after("new 1")),
  ] {
    var hiding = Header.new(tables[0], 1920)
    hiding.move("new 1", :before("new 0"))
    hiding.move("flat", place)
    hiding.hide("flat")
    saved = hiding.preferences()
    hiding.set_columns(tables[1])
    time(title, _ => hiding.restore(saved))
  }

  0
}
