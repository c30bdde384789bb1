// The header of a wide table, with nested groups of columns.

pub module

import ./core/catalog { Catalog }
import ./core/frame
import ./core/grid { Grid }
import ./core/slots

// What the caller describes.
pub type Column = catalog.Column
pub type Group = catalog.Group
pub type Item = catalog.Item
pub type Region = catalog.Region
pub type Length = catalog.Length
pub type Pixels = catalog.Pixels
pub type Options = grid.Options
pub type BadDescription = catalog.BadDescription

// What the caller draws.
pub type Frame = frame.Frame
pub type Cell = frame.Cell

pub type Header { grid: Grid }

// Makes a header for a viewport that's `width` pixels wide.
pub fn Header.new(items: [Item], width: Pixels, options: Options = Options {}) -> Header
    fails BadDescription {
  described = Catalog.new(items)
  Header { grid: Grid.new(described, slots.described(described), width, options) }
}

// Returns what to draw. Its cost depends on the cells that can be seen, and not on the others.
pub fn Header.frame(self) -> Frame { frame.frame_of(@grid) }

// A scroll that's beyond either end stops at that end.
pub fn Header.scroll_to(edit self, scroll: Int) { @grid.scroll_to(scroll) }

// Call this when the viewport's width changes.
pub fn Header.set_width(edit self, width: Pixels) { @grid.set_width(width) }
