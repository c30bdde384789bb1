import json
import tableheader { Column, ColumnPreference, Header, Item, Pointer, Preferences }
import ./describe {
  column, columns, frozen, group, header_of, inseparable, order, redescribe, sorting,
}
import ./world { Step, take_step }

fn plain(ids: Str) -> Header { Header.new(columns(ids), 1000) }

fn width_of(header: Header, id: Str) -> Int? {
  (try header.columns().first_where(state => state.id == id)).width
}

fn customized() -> Header {
  var header = plain("a b c d")
  header.move("a", :after("c"))
  header.freeze("d", :left)
  header.resize("c", 70)
  header.hide("b")
  header.cycle_sort("c")
  header.cycle_sort("a", keeps_others: true)
  header
}

// Users have this stored, so later versions have to read it.
const saved_json = `{"order":["d","b","c","a"],"columns":[{"id":"d","region":"left"},`
  + `{"id":"b","is_hidden":true,"neighbor":"c"},{"id":"c","width":70}],`
  + `"sort":[{"id":"c","direction":"ascending"},{"id":"a","direction":"ascending"}]}`

test "preferences hold only what was changed, and come back from JSON" {
  expect plain("a b").preferences() == Preferences {}
  expect json.encode(customized().preferences()) == saved_json

  var header = plain("a b c d")
  header.restore(json.decode<Preferences>(saved_json))
  expect header.frame() == customized().frame() and header.columns() == customized().columns()

  header.restore(Preferences {})
  expect header.frame() == plain("a b c d").frame()
}

const saved_with_membership = `{"order":["Jan","Feb","Store","Mar","Fee"],`
  + `"columns":[{"id":"Jan","region":"left"},{"id":"Feb","region":"left"},`
  + `{"id":"Fee","region":"left","neighbor":"Store"}],"sort":[],`
  + `"membership":{"present":["Store","Feb","Mar","Fee"],"earlier":["Store","Jan","Feb","Fee"],`
  + `"groups":{"Sales":{"Jan":true,"Feb":true,"Fee":true,"Mar":true}},"left_behind":["Fee"],`
  + `"limits":{"Fee":{"region":"scrolling","can_move":false}},"open":["Mar"],"latecomers":["Mar"]}}`

test "every field of the membership is saved, and comes back from JSON" {
  var header = header_of("Store Sales(Jan Feb Fee!~)")
  header.freeze("Sales", :left)
  expect redescribe(edit header, "Store Sales(Feb Mar Fee!~)") == "Feb | Store Mar |"
  expect json.encode(header.preferences()) == saved_with_membership

  var later = header_of("Store Sales(Jan Feb Mar Fee~)")
  later.restore(json.decode<Preferences>(saved_with_membership))
  later.show("Fee")
  expect order(later) == "Jan Feb Mar Fee | Store |"
}

test "a column that's gone for a while comes back with all its settings" {
  var header = customized()
  header.set_columns(columns("a b"))
  expect order(header) == "| a |" and sorting(header) == "a ascending"
  header.resize("a", 50)

  var later = plain("a b c d")
  later.restore(header.preferences())
  expect order(later) == "d | c a |" and sorting(later) == "c ascending, a ascending"
  expect width_of(later, "c") == 70 and width_of(later, "a") == 50
}

test "a new column goes beside the one that it's described after" {
  var header = customized()
  header.set_columns(columns("m a n b c o d p"))
  expect order(header) == "d | c o p m a n |"
}

test "a new column stays where it is when the one that it was put beside leaves" {
  var header = plain("a b c")
  header.move("a", :after("c"))
  header.set_columns(columns("a b n c"))
  header.set_columns(columns("a n c"))
  expect order(header) == "| n c a |"
}

test "a new column joins its own group, and doesn't cut another" {
  var header = Header.new([column("a"), group("G", columns("b c"))], 1000)
  header.move("b", :after("c"))
  header.move("a", :after("G"))
  header.set_columns([column("a"), group("G", columns("m b c")), column("n")])
  expect order(header) == "| c m b n a |"
}

test "a new column doesn't come between a hidden one and its neighbor" {
  var header = plain("a b c")
  header.move("c", :after("a"))
  header.hide("c")
  header.set_columns(columns("a n b c"))
  header.show("c")
  expect order(header) == "| a c n b |"

  // It stays there, though the reason has gone.
  header.restore(header.preferences())
  expect order(header) == "| a c n b |"
}

test "a new column of a frozen inseparable group is frozen too" {
  var header = Header.new([column("a"), inseparable("K", columns("b c"))], 1000)
  header.freeze("K", :right)
  header.set_columns([column("a"), inseparable("K", columns("n b c"))])
  expect order(header) == "| a | n b c"
}

test "a frozen inseparable group that gains a column stays frozen, though its place was forgotten" {
  var header = Header.new(columns("a d") + [inseparable("K", columns("b c"))], 1000)
  header.freeze("K", :right)
  header.set_columns(columns("a d"))
  header.move("a", :after("d"))
  header.set_columns(columns("a d") + [inseparable("K", columns("n b c"))])
  expect order(header) == "| d a | n b c"
}

test "a group that becomes inseparable is brought together" {
  var header = plain("a b c d")
  header.move("b", :after("d"))
  header.freeze("d", :right)
  header.set_columns([inseparable("K", columns("a b")), inseparable("L", columns("c d"))])
  expect order(header) == "| a b c d |"
}

test "new defaults apply to whatever the user hasn't chosen" {
  var header = plain("a b c")
  header.resize("a", 50)
  header.set_columns([
    frozen("c", :right),
    :column(Column { id: "b" }),
    :column(Column { id: "a" }),
  ])
  expect order(header) == "| b a | c"
  expect width_of(header, "a") == 50 and width_of(header, "b") == 120
}

test "new limits win over preferences, which apply again when the limits are lifted" {
  var header = customized()
  header.set_columns([
    :column(Column { id: "a", can_sort: false }),
    :column(Column { id: "b", can_hide: false }),
    :column(Column { id: "c", min_width: 90 }),
    :column(Column { id: "d", can_move: false }),
  ])

  expect order(header) == "| d b c a |" and sorting(header) == "c ascending"
  expect width_of(header, "c") == 90
  header.set_columns(columns("a b c d"))
  expect header.frame() == customized().frame()
}

test "a column that couldn't move for a while is frozen again, though something else has changed" {
  var header = plain("a b c d")
  for id in ["a", "b"] { header.freeze(id, :left) }
  header.set_columns(columns("b c d") + [Item.column(Column { id: "a", can_move: false })])

  // A move saves the order as it's seen, in which a comes after b.
  (step, expected) = each(
    (Step.resize("c", 50), "a b | c d |"),
    (Step.hide("c"), "a b | d |"),
    (Step.move("c", true, "d"), "b a | d c |"),
  )

  expect take_step(edit header, step) is none
  header.set_columns(columns("a b c d"))
  expect order(header) == expected
}

test "a group that was inseparable for a while is split as before, unless something was moved" {
  var header = plain("a b c d")
  header.move("b", :after("d"))
  header.freeze("c", :right)
  header.set_columns([inseparable("K", columns("a b c")), column("d")])
  header.hide("a")
  header.set_columns(columns("a b c d"))
  expect order(header) == "| d b | c"
}

test "a group that was inseparable for a while is cut by its line again, though a column arrived" {
  var header = plain("a b c")
  header.freeze("a", :left)
  header.set_columns([inseparable("K", columns("a b")), column("c")])
  header.set_columns([inseparable("K", columns("a b")), column("c"), column("n")])
  header.set_columns(columns("a b c"))
  expect order(header) == "a | b c |"
}

test "a column that returns isn't cut off from its group by one that came meanwhile" {
  var header = Header.new([column("a"), group("G", columns("b c")), column("d")], 1000)
  header.move("d", :before("a"))
  header.set_columns(columns("a n") + [group("G", columns("c")), column("d")])
  header.hide("d")
  header.set_columns(columns("a n") + [group("G", columns("b c")), column("d")])
  expect order(header) == "| a n b c |"
}

test "a column that returns doesn't cut off one that joined a group meanwhile" {
  var header = Header.new([group("G", columns("a")), column("b"), column("c")], 1000)
  header.move("c", :before("a"))
  header.set_columns([group("G", columns("a n")), column("c")])
  header.hide("n")
  header.set_columns([group("G", columns("a n")), column("b"), column("c")])
  header.show("n")
  expect order(header) == "| c a n b |"
}

test "if only hidden columns are left, the first is shown" {
  var header = customized()
  header.set_columns(columns("b"))
  expect order(header) == "| b |"
}

test "a column that had to be shown is hidden again, though something else has changed" {
  required = Item.column(Column { id: "b", can_hide: false })
  var header = customized()
  header.set_columns(each(columns("b"), columns("a c d") + [required]))
  header.resize("b", 50)
  header.set_columns(columns("a b c d"))
  expect order(header) == "d | c a |" and width_of(header, "b") == 50
}

test "a column that was shown for lack of others stays when the user shows another" {
  var header = customized()
  header.hide("c")
  header.set_columns(columns("b c"))
  header.show("c")
  header.restore(header.preferences())
  expect order(header) == "| b c |"
}

test "a sort that the user has cleared doesn't return with its column" {
  var header = plain("a b c")
  header.cycle_sort("c")
  header.set_columns(columns("a b"))
  if each(false, true) {
    header.set_sort([])
  } else {
    for _ in 0..3 { header.cycle_sort("a") }
  }

  header.set_columns(columns("a b c"))
  expect sorting(header) == ""
}

test "the last width that the user chose is kept, even if a limit had given the same one" {
  var header = customized()
  header.set_columns([:column(Column { id: "c", min_width: 90 })])
  for width in [150, 90] { header.resize("c", width) }
  header.set_columns(columns("a b c d"))
  expect width_of(header, "c") == 90
}

test "a resize saves no new neighbor, though a description has scattered the hidden columns" {
  items = [
    column("j"),
    group("G", [group("H", columns("c i")), group("I", columns("l f") + [frozen("h", :right)])]),
  ]
  hidden = [("f", "h"), ("h", "j"), ("j", "i"), ("i", "c")].map(((id, neighbor)) => {
    ColumnPreference { id, is_hidden: true, neighbor }
  })

  var header = Header.new(items, 1000)
  header.restore(Preferences { columns: hidden })
  header.resize("c", 50)
  expect hidden.all(preference => header.preferences().columns.has(preference))
}

test "a width isn't saved until its resize is over" {
  var header = plain("a b")
  _ = header.handle(:press(Pointer { x: 100, y: 0 }))
  _ = header.handle(:drag(Pointer { x: 150, y: 0 }))
  expect header.preferences() == Preferences {}
}

test "a bad description changes nothing, and the same one doesn't end a gesture" {
  var header = plain("a b")
  _ = header.handle(:press(Pointer { x: 100, y: 0 }))
  expect header.set_columns(columns("a a")) fails :repeated_id("a")
  header.set_columns(columns("a b"))
  expect header.handle(:release(Pointer { x: 90, y: 0 })) == :resized("a")
}

test "the scroll and the focus outlast new columns, and a resize that's under way doesn't" {
  var header = Header.new(columns("a b c d"), 200)
  header.focus_on("c")
  _ = header.handle(:press(Pointer { x: 100, y: 0 }))
  _ = header.handle(:drag(Pointer { x: 150, y: 0 }))
  header.set_columns(columns("n a b c d"))
  expect header.focused() == "c" and header.frame().scroll == 100
  expect header.is_idle() and width_of(header, "b") == 100
}

test "preferences that don't say what was locked or open still load" {
  var header = header_of("Store Sales(Feb Mar Total)")
  header.restore(
    json.decode<Preferences>(
      `{"order":["Store","Jan","Feb","Total"],"columns":[{"id":"Total","region":"right"}],`
        + `"sort":[],"membership":{"present":["Store","Feb","Mar","Total"],`
        + `"groups":{"Sales":{"Jan":true,"Feb":true,"Total":false,"Mar":true}}}}`
    )
  )

  expect redescribe(edit header, "Store Sales(Mar Apr Total)") == "| Store Mar Apr | Total"
}
