// The header of a wide table, with nested groups of columns.

pub module

import ./core/catalog

pub type Region = catalog.Region

pub type Length = catalog.Length

pub type Column = catalog.Column
pub type Group = catalog.Group
pub type Item = catalog.Item
pub type BadDescription = catalog.BadDescription
