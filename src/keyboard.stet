// Nobody types at the command's terminal, so this ends any wait for input there.
//
// The command can't read the descriptors that it's given. But it can wait for them to be ready,
// open the terminal again as /dev/stderr, and set any modes. Linux gives no notice of any of those,
// so the end of input is typed over and over.
import exec { TerminalModes }
import net
import tasks

const typing_interval = 50ms
const ends_per_discard = 5

// Nothing that's typed here belongs in the log.
pub fn initial_modes() -> TerminalModes {
  var modes = TerminalModes {}
  modes.set([:echo], false)
  modes
}

// Runs on the terminal's master side, until it's canceled.
pub fn end_reads(master: net.ConnId) {
  while tasks.sleep(typing_interval) is :woke {
    // These only fail once the terminal has been closed, or has no room for more keys.
    :ok(found) = Exec.modes(master) else continue
    (modes, keys) = release(found)
    if modes != found { _ = Exec.set_modes(master, modes) }
    _ = Net.write_some(master, keys)
  }
}

// The modes to set, and then the keys to type.
fn release(found: TerminalModes) -> (TerminalModes, List<u8>) {
  var modes = TerminalModes { ..found, characters: initial_modes().characters }
  modes.set([:echo], false)
  wanted_keys = max(Int(found.character(:min)), if found.character(:time) > 0 { 1 } else { 0 })
  if found.has(:icanon) or wanted_keys == 0 {
    modes.set([:icanon], true)
    return (modes, [modes.character(:eof)])
  }

  // A read of keys that's under way returns for nothing but its bytes. The next one finds the end.
  modes.set_character(:min, 0)
  (modes, List.filled(wanted_keys, u8(0)))
}

// Runs on the terminal's other side, until it's canceled. Keys that piled up there could be echoed
// after a change of modes. This can't take any from a read that's waiting.
pub fn discard_unread(terminal: net.ConnId) {
  var keys = List<u8>()
  while tasks.sleep(typing_interval * ends_per_discard) is :woke {
    // A read takes only one end of input, and this has to outpace the typing.
    for _ in 0..2 * ends_per_discard {
      if Net.read_some(terminal, edit keys, 4096) is :ok(0) { break }
    }

    keys.clear()
  }
}
