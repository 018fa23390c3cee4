// Works out what a line says, and how its figures compare with another's.
//
// A *count* is a figure with a total, such as "3/10". A line's *progress* is its first percentage,
// or else its first count. From one frame to the next, a figure *rises*, is *level* or *falls*.
import ./figures { Progress }
import ./screen { Frame }
import ./tokens { Token }
import ./warnings

// Each Text after the first is some of the line's tokens, with a space after each. The examples are
// for "⠋ worker 2 [==>  ] 45% a.c 3s".
pub data Reading {
  text: Text,
  gist: Text,        // all but the decoration: "worker 2 == 45% a.c 3s "
  name: Text,        // without the measurements: "worker 2 a.c "
  words: Text,       // without any figures: "worker a.c "
  head: Text,        // the name, as far as the progress: "worker 2 "
  head_words: Text,  // "worker "
  marks: Text,       // such as "✔ "
  metrics: Text,     // such as "0.5 ", if it went on "loss=0.5". They're measurements too
  progress: Progress?,
  counts: List<Progress>,  // The first is the progress too, unless there's a percentage.
  is_at_zero: Bool,        // none of its figures shows any progress yet
  warning: Text?,          // see `warnings.key`
}

pub fn read(take text: Text) -> Reading {
  claim result.text == old text

  // What a line says is all of its tokens, in order, and nothing else.
  claim result.gist.bytes == spelled_out(tokens.split(old text))

  var parts = tokens.split(text)
  counts = figures.find_counts(parts)
  count: Progress? = counts.first()
  progress = figures.find_percentage(parts) else count
  is_at_zero = progress?.done == 0.0 and (count is none or count?.done == 0.0)
  var gist = ""
  for index, token in parts {
    invariant gist.bytes == spelled_out(parts[..index])

    add_token(edit gist, token)
  }

  if count is not none or parts.any(token => token.meaning is :percent(_)) {
    mark_metrics(edit parts)
  }

  var name = "", words = "", head = "", head_words = "", marks = "", metrics = ""
  for index, token in parts {
    if progress?.first_token == index {
      head = name
      head_words = words
    }

    if token.meaning is :word {
      add_token(edit name, token)
      add_token(edit words, token)
    } else if token.meaning is :mark {
      add_token(edit marks, token)
    } else if token.meaning is :metric {
      add_token(edit metrics, token)
    } else if token.meaning is :number(_) and not figures.is_in_count(parts, index) {
      add_token(edit name, token)
    }
  }

  warning = warnings.key(text, parts, name, words, metrics)
  Reading {
    text,
    gist,
    name,
    words,
    head,
    head_words,
    marks,
    metrics,
    progress,
    counts,
    is_at_zero,
    warning,
  }
}

// A warning's word may have run into the text around it, as in "mirror failedackage 4%".
pub fn read_frame(frame: Frame) -> Reading {
  claim result.text == frame.text and result.gist == read(frame.text).gist
  claim if read(frame.text).warning is not none { result.warning is not none }

  var reading = read(frame.text)
  if reading.warning is none and frame.parted_text is some(parted) {
    reading.warning = read(parted).warning
  }

  reading
}

spec fn spelled_out(parts: [Token]) -> [u8] { parts.flat_map(token => token.text.bytes + [' ']) }

fn add_token(edit text: Text, token: Token) {
  text.add(token.text)
  text.push(' ')
}

// The 1.5 in "get: 1.5/3 MB" stays a part of its count.
fn mark_metrics(edit parts: [Token]) {
  for index in 0..parts.size {
    if parts[index].may_be_metric and not figures.is_in_count(parts, index) {
      parts[index].meaning = :metric
    }
  }
}

pub fn Reading.first_count(self) -> Progress? { @counts.first() }

pub fn Reading.percentage(self) -> Progress? {
  if @progress?.first_token == @first_count()?.first_token { none } else { @progress }
}

// What the task is doing. After a percentage or a large count, the words only name the item in
// hand.
pub fn Reading.stage(self) -> Text {
  @marks + if @progress?.counts_steps == false { @head_words } else { @words }
}

pub fn Reading.is_complete(self) -> Bool { @progress?.percent == 100 }

// "3/3" doesn't say so, since it may be shown as the last step begins.
pub fn Reading.says_finished(self) -> Bool {
  if @progress is some(progress) {
    progress.percent == 100 and not progress.counts_steps
  } else {
    not @marks.is_empty()
  }
}

pub fn Reading.any_count_rises_to(self, next: Reading) -> Bool {
  @has_counts_where(next, (before, after) => figures.rises(before, after))
}

// Whether one of its counts, and the one in that place in `next`, pass a test.
pub fn Reading.has_counts_where(
  self,
  next: Reading,
  wanted: fn(Progress, Progress) -> Bool,
) -> Bool {
  for index, before in @counts {
    if next.counts.get(index) is some(after) and wanted(before, after) { return true }
  }

  false
}

// Whether its progress or its first count is higher in `next`.
pub fn Reading.rises_to(self, next: Reading) -> Bool {
  figures.rises(@progress, next.progress) or @count_rises_to(next)
}

pub fn Reading.count_rises_to(self, next: Reading) -> Bool {
  figures.rises(@first_count(), next.first_count())
}

pub fn Reading.is_level_with(self, next: Reading) -> Bool {
  figures.is_level(@progress, next.progress)
}

pub fn Reading.count_is_level_with(self, next: Reading) -> Bool {
  figures.is_level(@first_count(), next.first_count())
}

// Whether both are warnings, and the same one.
pub fn Reading.warns_as(self, other: Reading) -> Bool {
  // The claims that keep a warning rest on this, so it mustn't say yes too easily.
  claim if result { @warning is not none and other.warning is not none }
  claim if @warning != other.warning and @gist != other.gist { not result }

  @warning is not none
    and other.warning is not none
    and (@warning == other.warning or @gist == other.gist)
}
