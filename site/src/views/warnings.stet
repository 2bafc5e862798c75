// What's said above the garden when a link or the saved garden can't be read.
import ../state/tending

// This is `tending.selection_count` as it was when the room was kept.
var room_kept_at: Int? = none
live keeps_room = @room_kept_at == tending.selection_count

// Call this before a trim. One that replaces an unreadable garden ends its warning, whose room is
// then kept until a plot is next chosen, or the trim buttons would move up under the pointer.
pub fn keep_room() {
  if tending.is_save_unreadable { @room_kept_at = tending.selection_count }
}

pub view Warnings() {
  if tending.is_link_damaged {
    <p class="alert warning" role="alert">
      "That link is damaged or cut short, so this is your own garden."
    </p>
  }
  if tending.is_save_unreadable or @keeps_room {
    <p class="alert warning" class.spent={not tending.is_save_unreadable} role="alert">
      "Your saved garden couldn't be read. "
      if tending.is_visiting { "Taking a seed home" } else { "Tending this one" }
      " will replace it."
    </p>
  }
}
