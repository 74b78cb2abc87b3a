// What each member has yet to be sent. The room only adds to an outbox, and the member's own
// connection empties it, so a slow reader holds nobody up.
part of room

const max_outbox_size = 256 << 10  // A member who falls further behind than this is disconnected.

// How many lines about coming and going one member is sent. That's under 8 KB a second.
const presence_news_limit = BucketLimit { n: 100, per: 1s, burst: 100 }

const output_added = tasks.Notify.new()

// What a member has yet to be sent. If `is_last` is set, their connection ends after that.
pub type Outbox {
  pub readonly text: Text = "",
  pub readonly is_last: Bool = false,
  presence_news: Bucket,  // what they have left of `presence_news_limit`
}

// Is woken when something is added to this member's outbox.
pub fn output_for(name: Str) -> tasks.Notify { output_added.derive_from_text(name) }

pub fn Room.has_output(self, name: Str) -> Bool { @outboxes.at(name).text != "" }

pub fn Room.take_outbox(edit self, name: Str) -> Outbox {
  claim identical(self, Room { ..old self, outboxes: @outboxes })

  edit outbox = @outboxes.at_to_edit(name)
  replace(edit outbox, Outbox { presence_news: outbox.presence_news })
}

pub fn Room.tell(edit self, edit tx: Tx, name: Str, message: Str) {
  claim identical(self, Room { ..old self, outboxes: @outboxes })

  edit outbox = @outboxes.at_to_edit(name)
  if outbox.is_last { return }
  outbox.is_last = outbox.text.size + message.size >= max_outbox_size
  outbox.text.add(if outbox.is_last { "You fell too far behind.\n" } else { "{message}\n" })
  tx.wake_all(output_for(name))
}

fn Room.tell_everyone(edit self, edit tx: Tx, message: Str) {
  claim identical(self, Room { ..old self, outboxes: @outboxes })

  for name in @people() { @tell(edit tx, name, message) }
}

// Announces that someone has come or gone. Anyone can cause these lines without end, so each member
// only gets so many, apart from those that answer a command that they typed.
fn Room.tell_of_presence(edit self, edit tx: Tx, message: Str, typed_by: Str? = none) {
  claim identical(self, Room { ..old self, outboxes: @outboxes })

  now = Clock.monotonic()
  for name in @people() {
    if name == typed_by
        or @outboxes.at_to_edit(name).presence_news.try_take(presence_news_limit, now) is :allowed {
      @tell(edit tx, name, message)
    }
  }
}
