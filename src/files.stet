// Reads the files that the command line names, and says why one is refused.
import cli
import io

// Why the audit couldn't be done.
pub data Refusal { message: Text }

pub fn refusal(file: cli.File, reason: Str) -> Refusal {
  Refusal { message: "{file.text()}: {reason}" }
}

// No name would be found in a UTF-16 or a compiled job, so it would pass unless it's refused.
pub fn read_plain_text(file: cli.File) -> List<u8> {
  claim if succeeds { not result.has(0) }

  contents = io.read(file.path())
  if contents.has(0) {
    fail refusal(file, "it has a NUL byte, so it's binary or UTF-16, not plain text")
  }

  contents
}
