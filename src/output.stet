// Prints in chunks, so that long output is neither slow nor kept in memory.
must not panic

import io

const chunk_bytes = 1 << 16

// Whether this is what has been printed, followed by what's waiting to be.
pub spec fn has_written(pending: [u8], text: [u8]) -> Bool {
  io.printed() is some(printed) and printed + pending == text
}

pub fn print_if_full(edit pending: List<u8>) {
  claim if succeeds { has_written(pending, old pending) }

  if pending.size >= chunk_bytes {
    io.write_stdout(pending)
    pending.clear()
  }
}
