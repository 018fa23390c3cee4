// The queue of log entries that haven't been written yet.
//
// When a progress line disappears, it may have ended or it may be about to be redrawn. Its final
// entry is put on hold, and later entries wait behind it, so that the log stays in order either
// way.
import ./entries { Entry }

// Identifies the line that an entry is held for.
pub type Holder = Int

data Slot { entry: Entry, holder: Holder? }

pub type Journal { slots: List<Slot> = [] }

pub fn Journal.new() -> Journal { Journal {} }

pub fn Journal.add(edit self, take entry: Entry) {
  claim @slots == old @slots + [Slot { entry: old entry, holder: none }]

  @slots.push(Slot { entry, holder: none })
}

pub fn Journal.hold(edit self, take entry: Entry, holder: Holder) {
  claim @slots == old @slots + [Slot { entry: old entry, holder }]

  @slots.push(Slot { entry, holder })
}

pub fn Journal.confirm(edit self, holder: Holder) {
  // It keeps every entry in its place.
  claim @slots.size == old @slots.size
  claim every i in 0..@slots.size { @slots[i].entry == (old @slots)[i].entry }

  index = @find_held(holder)
  @slots[index].holder = none
}

pub fn Journal.withdraw(edit self, holder: Holder) {
  // It removes one entry that was held for this line, and nothing else.
  claim any i in 0..old @slots.size {
    (old @slots)[i].holder == holder and @slots == (old @slots)[..i] + (old @slots)[i + 1..]
  }

  _ = @slots.remove(@find_held(holder))
}

fn Journal.find_held(self, holder: Holder) -> Size {
  @slots.find_last_where(slot => slot.holder == holder) else panic("the line has an entry on hold")
}

// Removes and returns the entries before the first that's on hold.
pub fn Journal.take_ready(edit self) -> List<Entry> {
  // Each entry either comes out or stays, never both, and in the order in which they went in.
  claim result.size <= old @slots.size and @slots == (old @slots)[result.size..]
  claim every i in 0..result.size { (old @slots)[i] == Slot { entry: result[i], holder: none } }

  // Only a hold keeps an entry waiting.
  claim @slots.is_empty() or @slots[0].holder is not none

  count = @slots.find_where(slot => slot.holder is not none) else @slots.size
  ready = @slots[..count].map(slot => slot.entry)
  @slots.remove_range(0, count)
  ready
}
