// The state that all connections share: who is here, and what each has yet to be sent.
import shared_state { SharedState, Table, Tx, Visitor }
import tasks

pub const max_members = 32
const max_outbox_size = 256 << 10  // A member who falls further behind than this is disconnected.
const output_added = tasks.Notify.new()

pub shared port Shared = SharedState<Room>

// What a member has yet to be sent. If `is_last` is set, their connection ends after that.
pub data Outbox { text: Text = "", is_last: Bool = false }

pub type Room { outboxes: Table<Text, Outbox> = Table() }

fn Room.visit_tables(edit self, edit visitor: Visitor) { @outboxes.visit(edit visitor) }

pub fn new() -> SharedState<Room> { shared_state.new(Room {}, Room.visit_tables) }

// Is woken when something is added to this member's outbox.
pub fn output_for(name: Str) -> tasks.Notify { output_added.derive_from_text(name) }

pub fn Room.has_output(self, name: Str) -> Bool { @outboxes.at(name).text != "" }

pub fn Room.take_outbox(edit self, name: Str) -> Outbox {
  replace(edit @outboxes.at_to_edit(name), Outbox {})
}

pub fn Room.tell(edit self, edit tx: Tx, name: Str, message: Str) {
  edit outbox = @outboxes.at_to_edit(name)
  if outbox.is_last { return }
  outbox.is_last = outbox.text.size + message.size >= max_outbox_size
  outbox.text.add(if outbox.is_last { "You fell too far behind.\n" } else { "{message}\n" })
  tx.wake_all(output_for(name))
}

fn Room.tell_everyone(edit self, edit tx: Tx, message: Str) {
  for name in @outboxes.keys() { @tell(edit tx, name, message) }
}

pub type Entry = entered | name_taken | room_full

pub fn Room.enter(edit self, edit tx: Tx, name: Str) -> Entry {
  if @outboxes.has(name) { return :name_taken }
  if @outboxes.size() >= max_members { return :room_full }
  @tell_everyone(edit tx, "{name} is here.")
  @outboxes.put(name, Outbox {})
  @tell(edit tx, name, "Welcome, {name}.")
  :entered
}

pub fn Room.leave(edit self, edit tx: Tx, name: Str) {
  @outboxes.remove(name)
  @tell_everyone(edit tx, "{name} has left.")
}

pub fn Room.list_members(edit self, edit tx: Tx, name: Str) {
  @tell(edit tx, name, "Here: {@outboxes.keys().sorted().join(", ")}")
}
