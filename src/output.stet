// Writes to standard output. A list, a survey and the help all go through `send`.
import io
import ./rules { Ratio }

// Small writes are slow, and large ones take memory.
const piece_size = 1 << 16

pub fn send(text: [u8]) {
  claim if succeeds { sent() == text }

  io.with_stdout(add => add(text))
}

// Sends the text and clears it, once there's enough of it to be worth a write.
pub inline fn send_if_full(edit text: List<u8>) {
  claim if succeeds { sent() + text == old text }

  if text.size >= piece_size {
    send(text)
    text.clear()
  }
}

// In a claim, this is all that the function has sent so far.
pub spec fn sent() -> [u8] { Stdout.write.calls.flat_map(call => call.args.data) }

// How a fraction is written, in a list and in a survey.
pub spec fn text_of_ratio(ratio: Ratio) -> [u8] {
  opaque
  if ratio.bottom == 1 { return signed_decimal(ratio.top) }
  signed_decimal(ratio.top) + ['/'] + signed_decimal(ratio.bottom)
}
