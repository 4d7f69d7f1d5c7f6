// What muting has to leave alone in the order of the rows.
part of board

// Muting can change which of two readers comes first only in order of danger, and only if just one
// of them is muted.
pub proof fn muting_keeps_the_usual_order(
  one: ReaderStanding,
  is_one_muted: Bool,
  other: ReaderStanding,
  is_other_muted: Bool,
  order: Order,
) {
  require order is not :danger or is_one_muted == is_other_muted

  claim (rank(one, order, is_one_muted) < rank(other, order, is_other_muted))
    == (rank(one, order, false) < rank(other, order, false))
}
