// Tries the rules on a generated build tool, which keeps a block of bars below its ordinary lines.
import ./logs { final_line, text_of }
import ./playback { Message, Pause, log_of, timed_log }
import ./screen

type Slot = Int where 0 <= it <= 2

// Where a warning is shown, until the next frame wipes it out.
type Spot = after_bar(Slot) | over_bar(Slot) | above_block | below_block

type Step = print(Message) | add_bar | advance(Slot) | remove(Slot) | warn(Spot) | redraw

// The ways in which libraries get rid of the old block.
type Style = erase_below | erase_each_row | overwrite

data Bar { id: Int, percent: Int = 0 }

// A row of the block. It has no bar if it's only a warning.
data Row { bar: Int?, text: Text }

// The block as it was shown after one step.
data Picture { rows: List<Row>, has_new_line: Bool, from: Duration, until: Duration }

type Tool {
  style: Style,
  bars: List<Bar> = [],
  pictures: List<Picture> = [],
  messages: List<Text> = [],
  warnings: List<Text> = [],
}

// Takes a step, and returns what it prints.
fn Tool.take_step(edit self, step: Step, pause: Duration) -> Text {
  var lines = List<Text>()
  match step {
    :print(message) => lines.push(message.text)
    :add_bar => @bars.push(Bar { id: @pictures.size })
    :advance(slot) => if edit @bars.get(slot) is some(bar) {
      bar.percent = min(bar.percent + 20, 100)
    }
    :remove(slot) => if slot < @bars.size { _ = @bars.remove(slot) }
    :warn(_) | :redraw => {}
  }

  var rows = @bars.map(bar => Row { bar: bar.id, text: "fetch pkg{bar.id} {bar.percent}%" })
  if step is :warn(spot) { @show_warning(spot, edit rows) }

  shown = @pictures.last()?.rows.map(row => row.bar) else []
  var output = match @style {
    :erase_below => "^[A".repeat(shown.size) + "^[J"
    :erase_each_row => "^[A^[2K".repeat(shown.size)
    :overwrite => "^[A".repeat(shown.size)
  }

  for line in lines + rows.map(row => row.text) { output += "{line}^[K\r\n" }
  from = @pictures.last()?.until else 0s
  has_new_line = step is :print(_) or rows.any(row => row.bar is none or not shown.has(row.bar))
  @pictures.push(Picture { rows, has_new_line, from, until: from + pause })
  @messages += lines
  output + "^[J"
}

fn Tool.show_warning(edit self, spot: Spot, edit rows: List<Row>) {
  alone = Row { bar: none, text: "error: e{@pictures.size}" }
  match spot {
    :after_bar(slot) => if slot < rows.size { rows[slot].text += " error e{@pictures.size}" }
    :over_bar(slot) => if slot < rows.size { rows[slot] = alone }
    :above_block => rows.insert(0, alone)
    :below_block => rows.push(alone)
  }

  @warnings += rows.map(row => row.text).filter(text => text.contains("error"))
}

// Takes the steps, and returns the log of them.
fn Tool.run(edit self, steps: [(Step, Pause)]) -> List<Text> {
  var pieces = List<(Text, Duration)>()
  for (step, pause) in [(Step.add_bar, Pause.frame)] + steps {
    pieces.push((@take_step(step, pause.length), pause.length))
  }

  timed_log(pieces)
}

test "a tool's messages appear once and in order, and so do its warnings, wherever they're shown" (
  style: Style,
  steps: List<(Step, Pause)>,
) {
  var tool = Tool { style }
  log = tool.run(steps)
  expect log.filter(line => not line.contains("pkg") and not line.contains("error: e"))
    == tool.messages.map(text => copy "| {text}".trim())

  // A warning on a bar is logged again if it's the bar's final state.
  texts = log.map(line => text_of(line))
  for warning in tool.warnings { expect texts.has(warning) }
  expect texts.filter(text => text.starts_with("error"))
    == tool.warnings.filter(text => text.starts_with("error"))
}

// A text that a bar showed, from when it appeared until the next did, or the bar was gone.
data State { text: Text, from: Duration, until: Duration }

// Whether a bar that has been through these states is a new task when it shows the next one.
fn starts_again(states: [State], next: State) -> Bool {
  last = states[states.size - 1]
  hidden_for = next.from - last.until

  // A bar that has shown nothing but one warning can't be told from a warning that was printed.
  was_only_a_warning = states.size == 1 and last.text.contains("error")
  hidden_for >= if was_only_a_warning { 10ms } else { 1s }
}

// The states of each task that a bar was.
fn Tool.tasks_of(self, id: Int) -> List<List<State>> {
  var tasks = List<List<State>>()
  for picture in @pictures {
    row = picture.rows.first_where(row => row.bar == id) else continue
    state = State { text: row.text, from: picture.from, until: picture.until }
    if tasks.last() is not some(latest) or starts_again(latest, state) {
      tasks.push([state])
      continue
    }

    edit states = tasks[tasks.size - 1]
    edit previous = states[states.size - 1]
    if previous.text == state.text {
      previous.until = state.until
    } else {
      previous.until = state.from
      states.push(state)
    }
  }

  tasks
}

// A task is timed to its last change, or until it's replaced. If an unfinished bar goes and a new
// line comes within a second, the output may not show which of those happened.
fn Tool.possible_ends(self, last: State) -> List<Duration> {
  var ends: List<Duration> = [last.from]
  if last.text.contains("100%") { return ends }
  for next in @pictures {
    gap = next.from - last.until
    if not (next.has_new_line and 0s <= gap < 1s) { continue }
    ends.push(last.until)

    // While bytes keep coming, a row that's erased and painted again this soon is one repaint.
    if gap < 300ms { ends.push(next.from) }
  }

  ends
}

// Whether one bar goes just as another comes back partway along. By the rule in README.md, that can
// be one task whose figure runs on.
fn may_run_on(earlier: [List<State>], later: [List<State>]) -> Bool {
  later.any(next => {
    not next[0].text.contains(" 0%")
      and earlier.any(states => 0s <= next[0].from - states[states.size - 1].until < 1s)
  })
}

// Whether the words after a bar's 100% are replaced, which by README.md makes it another task.
fn is_renamed(states: [State]) -> Bool {
  any n in 1..states.size {
    states[n - 1].text.contains("100% ") and states[n].text.contains("100% ")
  }
}

test "a tool's bar has one final line with its duration, and others only where it stood still" (
  style: Style,
  steps: List<(Step, Pause)>,
) {
  var tool = Tool { style }
  log = tool.run(steps)
  bars = List.filled_by(tool.pictures.size, id => tool.tasks_of(id))
  for id, tasks in bars {
    if bars.any(
      other => other != tasks and (may_run_on(tasks, other) or may_run_on(other, tasks))
    ) {
      continue
    }

    own = log.filter(line => line.contains("pkg{id} "))
    expect own.last().map(line => text_of(line)) == tasks.last()?.last()?.text

    // A bar that has scrolled out of reach can only be printed again, as in the next test.
    if tool.pictures.any(picture => picture.rows.size >= screen.height) { continue }
    if tasks.any(states => is_renamed(states)) { continue }

    // These are taken off the end, in the log's order, and each has to be accounted for.
    var rest = own.filter(line => line[0] is '|' | '=').reversed()
    for states in tasks {
      expect rest.pop() == "| {states[0].text}"
      [first, .., last] = states else continue
      for state in states[1..states.size - 1] {
        early = final_line(state.text, state.from - first.from)
        if state.until - state.from >= 1s and rest.last() == early { _ = rest.pop() }
      }

      finals = tool.possible_ends(last).map(end => final_line(last.text, end - first.from))
      expect finals.has(rest.pop() else "")
    }

    expect rest == []
  }
}

test "a bar that's removed while bytes keep coming is only charged for a gap of under 0.3 seconds" {
  (redraws, took) = each((6, 0.2s), (9, 0s))
  var tool = Tool { style: :overwrite }
  steps = [Step.advance(0), :remove(0)] + List.filled(redraws, Step.redraw) + [Step.add_bar]
  expect tool.run(steps.map(step => (step, Pause.frame)))[1] == final_line("fetch pkg0 20%", took)
}

test "the top of a block that's taller than the terminal is new each time that it's drawn" {
  bars = List.filled_by(screen.height, n => "fetch pkg{n} 0%")
  block = bars.map(bar => "{bar}\n").join("")
  expect log_of([block, "^[{screen.height}A^[J{block}"]) == (bars + [bars[0]]).map(bar => "| {bar}")
}
