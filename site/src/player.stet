// The player's record, as this browser keeps it for all of its tabs.
import storage
import ./dice { new_seed }
import ./record { Record }

var first_seed = new_seed()
live saved = storage.slot("record", Record { seed: @first_seed })

pub live history = @saved.value
pub live is_record_unreadable = @saved.is_unreadable

// Edits the newest record, which another tab may have just written, and saves it.
pub fn change_record<R: Owned>(change: pure fn(edit Record) -> R) -> R { @saved.change(change) }

pub fn forget_record() { @saved.set(Record { seed: new_seed() }) }
