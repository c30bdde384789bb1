// Checks on random tables that a resize which is undone leaves no trace.

import random { Rng }
import tableheader { Event, Header, KeyPress, Pointer }
import ./world { Step, Table, chance, pick, random_table, reload, take_step, used_header }

// Returns a point on a grip, if there's one in view.
fn random_grip(edit rng: Rng, header: Header) -> Pointer? {
  points = List.filled_by(60, x => Pointer { x, y: header.frame().height - 1 })
  grips = points.filter(point => header.hit(point.x, point.y) is some(:grip(_)))
  if grips.is_empty() { none } else { pick(edit rng, grips) }
}

// Each of these ends a gesture, whether or not it's refused.
fn interrupt(edit rng: Rng, table: Table, edit header: Header) {
  id = pick(edit rng, table.columns.keys())
  match rng.below(5) {
    0 => _ = header.handle(pick(edit rng, [Event.cancel, :key(KeyPress { key: :escape })]))
    1 => _ = header.handle(:press(Pointer { x: 0, y: -1 }))
    2 => reload(edit header)
    3 => header.set_columns(random_table(edit rng).items)
    else => _ = take_step(edit header, pick(edit rng, [
      Step.resize(id, rng.below(30)),
      :move(id, true, pick(edit rng, table.columns.keys())),
      :freeze(id, :left),
      :freeze_up_to(id, :right),
      :hide(id),
      :show(id),
    ]))
  }
}

// Starts a resize in a narrow header, and drags it about. Returns the header as it was before.
fn start_resize(edit rng: Rng, edit header: Header) -> Header? {
  header.set_width(10 + rng.below(30))
  header.scroll_to(rng.below(80))
  before = copy header
  _ = header.handle(:press(try random_grip(edit rng, header)))
  drag_about(edit rng, edit header)
  before
}

fn drag_about(edit rng: Rng, edit header: Header) {
  for _ in 0..rng.below(4) {
    _ = header.handle(:drag(Pointer { x: rng.below(60) - 10, y: 0 }))
  }
}

test "however a resize is undone, the header is as if there had been none" (seed: u64) {
  var rng = random.new(seed)
  table = random_table(edit rng)
  for _ in 0..10 {
    var header = used_header(edit rng, table)
    var untouched = start_resize(edit rng, edit header) else continue
    if chance(edit rng, 4) {
      width = rng.below(60)
      header.set_width(width)
      untouched.set_width(width)
    }

    var same_rng = copy rng
    interrupt(edit rng, table, edit header)
    interrupt(edit same_rng, table, edit untouched)
    expect header.frame() == untouched.frame() and header.columns() == untouched.columns()
  }
}

test "an undone resize keeps the caller's last scroll, as far as the table allows" (seed: u64) {
  var rng = random.new(seed)
  table = random_table(edit rng)
  for _ in 0..10 {
    var header = used_header(edit rng, table)
    var wanted = (start_resize(edit rng, edit header) else continue).frame().scroll
    for _ in 0..3 {
      before = header.frame().scroll
      if chance(edit rng, 3) {
        header.scroll_to(rng.below(40))
      } else {
        // This only scrolls if the column is out of view.
        header.focus_on(pick(edit rng, table.columns.keys())) catch :not_visible(_) {}
      }

      if header.frame().scroll != before { wanted = header.frame().scroll }
      drag_about(edit rng, edit header)
    }

    _ = header.handle(:cancel)
    expect header.frame().scroll == min(wanted, header.frame().max_scroll)
  }
}
