// Why an insertion or a change of weight is refused, in the order that the reasons are checked. The
// map checks the first six, and the planner gives the last two.

pub type Refusal =
  | unknown_owner
  | weight_not_positive
  | lifetime_not_positive
  | heavier_than_budget
  | heavier_than_share
  | pins_over_share
  | over_share  // Only owners that are no further over their shares have anything left to give.
  | protected   // All that's left is pinned, or is held by a guarantee.

pub Refusal is Shown {
  fn text(self) -> Text {
    match self {
      :unknown_owner => "the map has no such owner"
      :weight_not_positive => "an entry has to weigh at least 1"
      :lifetime_not_positive => "a lifetime or an idle limit has to be at least 1"
      :heavier_than_budget => "the entry weighs more than the whole budget"
      :heavier_than_share => "the owner has a guarantee, and the entry weighs more than its share"
      :pins_over_share => "the owner's pinned entries would weigh more than its share"
      :over_share => "the owner would be over its share, and nobody further over can make room"
      :protected => "pins and guarantees protect the space that the entry needs"
    }
  }
}
