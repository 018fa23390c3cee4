// The queue of log entries that haven't been written yet.
//
// When a progress line disappears, it may have ended or it may be about to be redrawn. Its final
// entry is put on hold, and later entries wait behind it, so that the log stays in order either
// way.
import ./entries { Entry, Kind }

// Ties a hold to its place in the queue.
type Ticket = Int

// An entry that has a place kept for it. One that was forgotten would stop the log for good, so
// code that neither confirms nor withdraws it doesn't compile.
pub unique type Hold {
  ticket: Ticket,
  pub readonly entry: Entry,
  pub readonly since: Duration,
} must finish

type Slot = ready(Entry) | held(Ticket)

pub type Journal { slots: List<Slot> = [], next_ticket: Ticket = 0 }

pub fn Journal.new() -> Journal { Journal {} }

// Whether such an entry is queued for good. Only `take_ready` removes one that is.
pub spec fn Journal.has(self, kind: Kind, text: Str) -> Bool {
  any slot in @slots {
    slot is :ready(entry) and entry.kind == kind and entry.text == text
  }
}

pub spec fn Journal.keeps_all_of(self, before: Journal) -> Bool {
  every kind: Kind, text: Text {
    if before.has(kind, text) { @has(kind, text) }
  }
}

// Unlike `has`, this isn't met by an earlier entry with the same text.
pub spec fn Journal.adds_only(self, before: Journal, entry: Entry) -> Bool {
  @slots == before.slots + [Slot.ready(entry)]
}

pub fn Journal.add(edit self, take entry: Entry) {
  claim @adds_only(old self, old entry)
  claim @has(old entry.kind, old entry.text) and @keeps_all_of(old self)

  @slots.push(:ready(entry))
}

pub fn Journal.hold(edit self, take entry: Entry, since: Duration) -> Hold {
  claim result.entry == old entry and @slots == old @slots + [Slot.held(result.ticket)]

  // No two holds get the same ticket.
  claim old @next_ticket <= result.ticket < @next_ticket

  ticket = @next_ticket
  @next_ticket += 1
  @slots.push(:held(ticket))
  Hold { ticket, entry, since }
}

pub fn Journal.confirm(edit self, take hold: Hold) {
  // The entry goes in the place that was kept for it, and every other stays in its own.
  claim any i in 0..old @slots.size {
    (old @slots)[i] == :held(old hold.ticket)
      and @slots == (old @slots).with_item_at(i, :ready(old hold.entry))
  }

  claim @has(old hold.entry.kind, old hold.entry.text) and @keeps_all_of(old self)

  Hold { ticket, entry, .. } = take hold
  index = @find_held(ticket)
  @slots[index] = :ready(entry)
}

pub fn Journal.withdraw(edit self, take hold: Hold) {
  // It removes the place that was kept for this entry, and nothing else.
  claim any i in 0..old @slots.size {
    (old @slots)[i] == :held(old hold.ticket)
      and @slots == (old @slots)[..i] + (old @slots)[i + 1..]
  }

  claim @keeps_all_of(old self)

  Hold { ticket, .. } = take hold
  _ = @slots.remove(@find_held(ticket))
}

fn Journal.find_held(self, ticket: Ticket) -> Size {
  @slots.find_last_where(slot => slot == :held(ticket)) else panic("the hold is from this journal")
}

// Removes and returns the entries before the first that's on hold.
pub fn Journal.take_ready(edit self) -> List<Entry> {
  // Each entry either comes out or stays, never both, and in the order in which they went in.
  claim result.size <= old @slots.size and @slots == (old @slots)[result.size..]
  claim every i in 0..result.size { (old @slots)[i] == :ready(result[i]) }

  // Only a hold keeps an entry waiting.
  claim @slots.is_empty() or @slots[0] is :held(_)

  var ready = List<Entry>()
  for slot in @slots {
    :ready(entry) = slot else break
    ready.push(entry)
  }

  @slots.remove_range(0, ready.size)
  ready
}
