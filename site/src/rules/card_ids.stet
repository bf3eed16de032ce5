// Tells the cards of the Exceptions step apart.
import ./exceptions { Exception }
import ./look_alikes { LookAlikes, Pair }

// A card is known by its table's color and by its first row, which for a look-alike is the
// follower's. That stays the same while the card lasts, and is no other card's.
pub type CardId = exception(color: Size, row: Size) | look_alike(color: Size, row: Size)

pub fn exception_id(exception: Exception) -> CardId {
  :exception(exception.group.color, exception.rows().min() else panic("an exception has rows"))
}

pub fn look_alike_id(found: LookAlikes, pair: Pair) -> CardId {
  :look_alike(found.group.color, found.keys[pair.follower].rows[0])
}
