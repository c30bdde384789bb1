// Why a change was refused. A change that's refused leaves the columns as they were.
pub type Refusal =
  | unknown_id(Text)
  // Only a column can be sorted or resized.
  | not_a_column(Text)
  // The column's description doesn't allow this change.
  | not_allowed(Text)
  // Only what can be seen can be moved or frozen, or have something put beside it. A folded column
  // can't be seen.
  | not_visible(Text)
  // The change would separate this inseparable group.
  | splits_group(Text)
  // The frozen columns would leave less than Options.min_scroll_width.
  | no_room
  // The change would hide every column.
  | last_column
  // Only a group with a summary can be collapsed or expanded.
  | cannot_collapse(Text)

pub Refusal is Shown {
  fn text(self) -> Text {
    match self {
      :unknown_id(id) => "no column or group has the id {id}"
      :not_a_column(id) => "{id} is a group and not a column"
      :not_allowed(id) => "the column {id} doesn't allow that"
      :not_visible(id) => "{id} isn't visible"
      :splits_group(id) => "the group {id} has to stay together"
      :no_room => "that would leave less than min_scroll_width to scroll in"
      :last_column => "at least one column has to stay visible"
      :cannot_collapse(id) => "{id} isn't a group with a summary"
    }
  }
}
