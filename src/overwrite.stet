// Refuses an output that would overwrite an input, or the other output.
import file_details
import io
import ./failure { bad_input, output_failed }
import ./options { Options }

pub fn check_outputs(options: Options) {
  out = options.out?.path()
  refuse_to_overwrite_inputs(options, out, "--out")

  rejects = options.rejects?.path() else return
  refuse_to_overwrite_inputs(options, rejects, "--rejects")
  is_shared = lead_to_one_file(rejects, out else "/dev/stdout") catch e { fail output_failed(e) }
  if is_shared {
    other = if out is none { "standard output" } else { "--out" }
    fail bad_input("--rejects names the same file as {other}")
  }
}

fn refuse_to_overwrite_inputs(options: Options, out: Path?, option: Str) {
  refuse_to_overwrite(options.design.path(), out, option)
  if (options.data else options.table) is some(file) {
    refuse_to_overwrite(file.path(), out, option)
  }
}

// Where there's no path, the standard stream is used, and it may be redirected to the same file.
fn refuse_to_overwrite(input: Path?, out: Path?, option: Str) {
  found_output = io.stat(out else "/dev/stdout") catch e { fail output_failed(e) }
  found_input = io.stat(input else "/dev/stdin") catch e { fail bad_input(e.unquoted()) }
  (some(target), some(source)) = (found_output, found_input) else return

  // A terminal or a socket carries data both ways, and loses nothing by it.
  if target.kind is :char_device | :socket { return }
  if target.is_same_file(source) {
    subject = if out is none { "standard output is" } else { "{option} names" }
    fail bad_input("{subject} one of the inputs")
  }
}

// Neither has to exist yet, and either may be a link to a file that doesn't. `io.exists` would
// count such a link, and `io.is_within` wouldn't follow it.
fn lead_to_one_file(a: Path, b: Path) -> Bool {
  if io.stat(a) is not none or io.stat(b) is not none { return io.is_same_file(a, b) }
  (first, second) = (file_details.resolve_link(a), file_details.resolve_link(b))
  io.is_within(first, second) and io.is_within(second, first)
}
