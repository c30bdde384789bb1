// Laws about several calls. This file is only here for its proofs, and users can't import it.

import ./tableheader { Event, Header, Pointer }

// After a press on a grip, nothing that the pointer does can sort the table or toggle a group,
// until it presses again.
pub fn resize_never_sorts(edit header: Header, start: Pointer, events: [Event]) {
  require header.hit(start.x, start.y) is some(:grip(_))
  require events.all(event => event is :drag(_) | :release(_) | :cancel)
  claim header.sort_keys() == (old header).sort_keys()
  claim header.has_same_collapsed(old header)

  // If another pointer is in a gesture, this press is ignored, and that one may still be a click.
  was_idle = header.is_idle()
  if header.handle(:press(start)) == :ignored and not was_idle { return }

  for event in events {
    invariant not header.is_clicking() and header.sort_keys() == (old header).sort_keys()

    _ = header.handle(event)
  }
}

// Once a frame shows a drag, nothing that the pointer does can sort the table or toggle a group,
// until it presses again.
pub fn move_never_sorts(edit header: Header, events: [Event]) {
  require header.frame().drag is not none
  require events.all(event => event is :drag(_) | :release(_) | :cancel)
  claim header.sort_keys() == (old header).sort_keys()
  claim header.has_same_collapsed(old header)

  for event in events {
    invariant not header.is_clicking() and header.sort_keys() == (old header).sort_keys()

    _ = header.handle(event)
  }
}

// However a grip is dragged, a cancel puts the scroll back, as far as the table allows.
pub fn cancel_restores_scroll(edit header: Header, start: Pointer, drags: [Pointer]) {
  require header.is_idle() and header.hit(start.x, start.y) is some(:grip(_))
  claim header.frame().scroll == max(min((old header).frame().scroll, header.frame().max_scroll), 0)

  before = header.frame()
  _ = header.handle(:press(start))
  for pointer in drags {
    invariant header.held_scroll() == before.scroll

    _ = header.handle(:drag(pointer))
  }

  _ = header.handle(:cancel)
  after = header.frame()
  prove after.scroll <= after.max_scroll
}
