// What the caller passes in, and what it's told in return.

import json
import ./catalog { max_pixels }
import ./refusal { Refusal }

pub type Coordinate = Int where -max_pixels <= it <= max_pixels

// A mouse, a pen or a finger, measured from the header's top left corner, whatever the scroll.
pub data Pointer {
  x: Coordinate,
  y: Coordinate,
  // This tells fingers apart. While one is in a gesture, the others are ignored.
  id: Int = 0,
  shift: Bool = false,
}

pub type Key = left | right | up | down | home | end | enter | space | delete | escape

pub data KeyPress { key: Key, shift: Bool = false, alt: Bool = false, control: Bool = false }

pub type Event =
  // Pass this and the release only for the main button.
  | press(Pointer)
  // The pointer moved. Keep passing these when it leaves the header during a gesture.
  | drag(Pointer)
  | release(Pointer)
  // The system took the pointer away, so the gesture is undone.
  | cancel
  | key(KeyPress)

// What an event did. A case that holds a text has the id of the column or group.
pub type Outcome =
  // The event wasn't for the header, so the caller may use it for something else.
  | ignored
  // There may be something new to draw, but there's nothing to save.
  | handled
  | sorted
  | resized(Text)
  // It has a new place, which may be in another region.
  | moved(Text)
  | hid(Text)
  | collapsed(Text)
  | expanded(Text)
  | refused(Refusal)

// Without this, other packages couldn't print an outcome, since it holds text.
pub Outcome is Shown {
  fn text(self) -> Text {
    match self {
      :ignored => "ignored"
      :handled => "handled"
      :sorted => "sorted"
      :resized(id) => "resized({json.quote(id)})"
      :moved(id) => "moved({json.quote(id)})"
      :hid(id) => "hid({json.quote(id)})"
      :collapsed(id) => "collapsed({json.quote(id)})"
      :expanded(id) => "expanded({json.quote(id)})"
      :refused(reason) => "refused({reason})"
    }
  }
}
