// Remembers what has moved in a task so far.
import ./readings { Reading }

pub type Motion {
  pub readonly has_risen: Bool = false,  // Its progress, or its first count, has gone up.
  pub readonly has_count_risen: Bool = false,  // Its first count has.
  pub readonly has_run_on: Bool = false,  // It took over its figure from another wording.
  changed_parts: Set<Int> = Set(),  // the positions in its name that changed beside its progress
}

pub fn Motion.new() -> Motion { Motion {} }

// Records a change from one reading to the next.
pub fn Motion.add(edit self, before: Reading, after: Reading) {
  if before.rises_to(after) { @has_risen = true }
  if before.count_rises_to(after) { @has_count_risen = true }
  if before.progress is not none and before.name != after.name {
    @changed_parts.extend(renamed_parts(before, after))
  }
}

// Begins a new wording's motion. If the figure runs on, it goes on from the earlier wording's.
pub fn Motion.follow(edit self, earlier: Motion, before: Reading, after: Reading, runs_on: Bool) {
  if runs_on {
    self = earlier
    @add(before, after)
  }

  @has_run_on = runs_on
  @has_risen = runs_on
}

// Whether two names differ in a part that has never changed in this task.
pub fn Motion.is_new_renaming(self, before: Reading, after: Reading) -> Bool {
  renamed_parts(before, after).any(part => not @changed_parts.has(part))
}

// The positions at which two names differ.
fn renamed_parts(before: Reading, after: Reading) -> List<Int> {
  var old_parts = before.name.words(), new_parts = after.name.words()
  var positions = List<Int>(), position = 0
  loop {
    (old_part, new_part) = (old_parts.next(), new_parts.next())
    if old_part is none and new_part is none { return positions }
    if old_part != new_part { positions.push(position) }
    position += 1
  }
}
