// Why a change was refused. A change that's refused leaves the columns as they were.
pub type Refusal =
  | unknown_id(Text)
  // Only a column can be sorted or resized.
  | not_a_column(Text)
  // The column's description doesn't allow this change.
  | not_allowed(Text)

pub Refusal is Shown {
  fn text(self) -> Text {
    match self {
      :unknown_id(id) => "no column or group has the id {id}"
      :not_a_column(id) => "{id} is a group and not a column"
      :not_allowed(id) => "the column {id} doesn't allow that"
    }
  }
}
