// relight ORIGINAL SUBSTITUTE CUES OUT [--hang FILE] [--brief]
//
// Reads two profiles, a cue sheet and any hang file, and writes OUT/cues.csv and OUT/checklist.txt.
import cli
import io
import system
import ./cue_sheet { InvalidSheet }
import ./hang_sheet { Hang, InvalidHang }
import ./profile { Profile }
import ./profile_xml
import ./show { translate_show }

// Translates a show's lighting cues from one fixture model to another.
data Options {
  original: cli.File,    // the XML profile of the lamp that the show was programmed for
  substitute: cli.File,  // the XML profile of the lamp that replaces it
  cues: cli.File,        // the show's cues, as CSV
  out: cli.File,         // the folder for cues.csv and checklist.txt
  hang: cli.File?,       // how each lamp is hung, as CSV
  brief: Bool,           // leave repeated items off the checklist
}

Options is cli.Cli {
  original as "ORIGINAL",
  substitute as "SUBSTITUTE",
  cues as "CUES",
  out as "OUT",
  hang as "--hang FILE"
}

// Nothing is written or removed in any other way.
claim never uses files except [files.read, save]
claim never uses save except [run]

// Each holds the message for the user.
type Failure = invalid_input(Text) | cannot_start(Text) | write_failed(Text)

fn read_file(file: cli.File) -> List<u8> {
  io.read(file.path()) catch e { fail Failure.cannot_start(e.unquoted()) }
}

fn read_profile(file: cli.File) -> Profile {
  document = read_file(file)
  profile_xml.read(document) catch e { fail Failure.invalid_input("{file}: {e.reason}") }
}

fn read_text(file: cli.File) -> Text {
  read_file(file).into_text() else fail Failure.invalid_input("{file}: it isn't UTF-8")
}

fn read_hang(option: cli.File?) -> Hang? {
  claim if succeeds { (result is none) == (option is none) }

  file = try option
  text = read_text(file)
  hang_sheet.read(text) catch e { fail Failure.invalid_input("{file}: {e.reason}") }
}

fn cues_path(out: Path) -> Path { "{out}/cues.csv" }
fn checklist_path(out: Path) -> Path { "{out}/checklist.txt" }

fn refuse_to_overwrite(input: cli.File, out: Path) {
  claim if succeeds {
    io.is_same_file(input.path(), cues_path(out)) returned false
      and io.is_same_file(input.path(), checklist_path(out)) returned false
  }

  for output in [cues_path(out), checklist_path(out)] {
    if io.is_same_file(input.path(), output) {
      fail Failure.cannot_start("{input} would be overwritten, so choose another folder")
    }
  }
}

fn refuse_to_overwrite_inputs(options: Options, out: Path) {
  refuse_to_overwrite(options.original, out)
  refuse_to_overwrite(options.substitute, out)
  refuse_to_overwrite(options.cues, out)
  if options.hang is some(file) { refuse_to_overwrite(file, out) }
}

// Why the folder's cues.csv has to stay, if it does. No run leaves that without a checklist, so
// such a file is the user's own.
fn reason_to_keep_cues(out: Path) -> Text? {
  is_lone = (io.exists(cues_path(out)) and not io.exists(checklist_path(out))) catch e {
    return e.unquoted()
  }

  if not is_lone { return none }
  problem = "has no checklist.txt beside it and would be overwritten"
  "{cues_path(out).display()} {problem}, so choose another folder"
}

// The old cues go first and the new ones come last. So wherever a run stops, cues.csv is never
// alone or beside another run's checklist.
fn save(out: Path, cues: Str, checklist: Str) {
  claim if succeeds {
    io.save(checklist_path(out), checklist.bytes, _) returned _
      and io.save(cues_path(out), cues.bytes, _) returned _
  }

  // No other file is touched, so the check on these two covers every input.
  claim never uses files except [io.make_folders, io.lock, io.exists, io.remove, io.save]
  claim before io.remove(path, _) { path == cues_path(out) or path == checklist_path(out) }
  claim before io.save(path, _, _) { path == cues_path(out) or path == checklist_path(out) }

  // A save follows a link, so each name is cleared first.
  claim before io.save(path, _, _) { io.remove(path, _) returned _ }

  // So nothing is changed unless the folder has no cues.csv, or has a checklist too.
  claim before io.remove(_, _) {
    io.exists(cues_path(out)) returned false or io.exists(checklist_path(out)) returned true
  }

  // Without the lock, it could see another run's cues and then miss their checklist.
  claim before io.exists(_) { io.lock returned _ }

  io.make_folders(out)
  _lock = io.lock("{out}/")
  if reason_to_keep_cues(out) is some(reason) { fail Failure.cannot_start(reason) }
  io.remove(cues_path(out))
  io.remove(checklist_path(out))
  io.save(checklist_path(out), checklist)
  io.save(cues_path(out), cues)
}

fn run(options: Options) {
  claim if succeeds { save returned _ }

  // Nothing is saved until each input is known not to be in the way.
  claim before save(folder, _, _) {
    refuse_to_overwrite(options.original, folder) returned _
      and refuse_to_overwrite(options.substitute, folder) returned _
      and refuse_to_overwrite(options.cues, folder) returned _
      and if options.hang is some(file) { refuse_to_overwrite(file, folder) returned _ }
  }

  // What's saved is one translation's cues and checklist, from the first profile to the second.
  claim before save(_, new_cues, checklist) {
    any translate_show(from, to, _, hung, is_brief) returned translated {
      read_profile(options.original) returned from
        and read_profile(options.substitute) returned to
        and read_hang(options.hang) returned hung
        and is_brief == options.brief
        and new_cues == translated.cues.text()
        and checklist == translated.checklist.text(from, to)
    }
  }

  original = read_profile(options.original)
  substitute = read_profile(options.substitute)
  cues = read_text(options.cues)
  hang = read_hang(options.hang)
  show = translate_show(original, substitute, cues, hang, options.brief) catch failure {
    match failure {
      InvalidSheet(e) => fail Failure.invalid_input("{options.cues}: {e.reason}")
      InvalidHang(e) => {
        file = options.hang else panic("only a hang file can lack a lamp")
        fail Failure.invalid_input("{file}: {e.reason}")
      }
    }
  }

  out = options.out.path()
  refuse_to_overwrite_inputs(options, out) catch io.Error(e) {
    // The run is refused either way. If cues.csv is a link that can't be followed, why it has to
    // stay is the more useful message.
    fail Failure.cannot_start(reason_to_keep_cues(out) else e.unquoted())
  }

  save(out, show.cues.text(), show.checklist.text(original, substitute)) catch io.Error(e) {
    fail Failure.write_failed(e.unquoted())
  }

  rows = show.cues.rows.size.with_noun("row", "rows")
  to_check = show.checklist.cue_count().with_noun("cue", "cues")
  Console.print("Translated {rows}, with {to_check} to check in rehearsal.")
}

// Prints the message on standard error, with any control characters escaped, and returns the code.
fn report_error(exit_code: u8, message: Str) -> u8 {
  io.report(exit_code, "relight: {system.unquoted_line(message)}")
}

fn main() -> u8 {
  options = cli.read<Options>("relight") catch e { return cli.report(e) }
  run(options) catch failure {
    return match failure {
      :invalid_input(message) => report_error(1, message)
      :cannot_start(message) => report_error(2, message)
      :write_failed(message) => report_error(3, message)
    }
  }

  0
}
