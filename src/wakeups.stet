// The keys by which one task wakes another, when the suite has changed in a way that concerns it.
import tasks
import ./suite { ClientId }

const notices = tasks.Notify.new()

// A client's connection waits on this. It's woken when control passes to that client, and when its
// edit finishes.
pub fn for_client(client: ClientId) -> tasks.Notify { notices.derive(Int(client)) }

// The edit timer waits on this. It's woken when an edit's end time may have been set or moved.
pub const for_edit_timer = tasks.Notify.new()
