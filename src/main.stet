// relight ORIGINAL SUBSTITUTE CUES OUT
//
// Reads two profiles and a cue sheet, and writes OUT/cues.csv and OUT/checklist.txt.
import cli
import io
import system
import ./profile { Profile }
import ./profile_xml
import ./show { translate_show }

// Translates a show's lighting cues from one fixture model to another.
data Options {
  original: cli.File,    // the XML profile of the lamp that the show was programmed for
  substitute: cli.File,  // the XML profile of the lamp that replaces it
  cues: cli.File,        // the show's cues, as CSV
  out: cli.File,         // the folder for cues.csv and checklist.txt
}

Options is cli.Cli {
  original as "ORIGINAL", substitute as "SUBSTITUTE", cues as "CUES", out as "OUT"
}

// Each holds the message for the user.
type Failure = invalid_input(Text) | cannot_start(Text) | write_failed(Text)

fn read_file(file: cli.File) -> List<u8> {
  io.read(file.path()) catch e { fail Failure.cannot_start(e.unquoted()) }
}

fn read_profile(file: cli.File) -> Profile {
  document = read_file(file)
  profile_xml.read(document) catch e { fail Failure.invalid_input("{file}: {e.reason}") }
}

fn refuse_to_overwrite(input: cli.File, out: Path) {
  for name in ["cues.csv", "checklist.txt"] {
    is_input = io.is_same_file(input.path(), "{out}/{name}") catch e {
      fail Failure.cannot_start(e.unquoted())
    }

    if is_input {
      fail Failure.cannot_start("{input} would be overwritten, so choose another folder")
    }
  }
}

// The old cues go first and the new ones come last. So wherever a run stops, cues.csv is never
// beside another run's checklist.
fn save(out: Path, cues: Str, checklist: Str) {
  io.make_folders(out)
  _lock = io.lock("{out}/")
  io.remove("{out}/cues.csv")
  io.save("{out}/checklist.txt", checklist)
  io.save("{out}/cues.csv", cues)
}

fn run(options: Options) {
  original = read_profile(options.original)
  substitute = read_profile(options.substitute)
  bytes = read_file(options.cues)
  cues = bytes.utf8() else fail Failure.invalid_input("{options.cues}: it isn't UTF-8")
  show = translate_show(original, substitute, cues) catch e {
    fail Failure.invalid_input("{options.cues}: {e.reason}")
  }

  out = options.out.path()
  refuse_to_overwrite(options.original, out)
  refuse_to_overwrite(options.substitute, out)
  refuse_to_overwrite(options.cues, out)
  save(out, show.cues.text(), show.checklist.text(original, substitute)) catch e {
    fail Failure.write_failed(e.unquoted())
  }

  rows = show.cues.rows.size.with_noun("row", "rows")
  to_check = show.checklist.cue_count().with_noun("cue", "cues")
  Console.print("Translated {rows}, with {to_check} to check in rehearsal.")
}

// Prints the message on standard error, with any control characters escaped, and returns the code.
fn report_error(exit_code: u8, message: Str) -> u8 {
  io.report(exit_code, "relight: {system.unquoted_line(message)}")
}

fn main() -> u8 {
  options = cli.read<Options>("relight") catch e { return cli.report(e) }
  run(options) catch failure {
    return match failure {
      :invalid_input(message) => report_error(1, message)
      :cannot_start(message) => report_error(2, message)
      :write_failed(message) => report_error(3, message)
    }
  }

  0
}
