// The tests in this folder run the real main on a simulated machine. This is what they share.
import server/scenarios { CommandResult }
import ../main

pub fn with_design(design: Str, scene: fn()) {
  scenarios.run(main.main, autostart: false, files: [("design", design)], scene)
}

pub fn failed(exit_code: u8, message: Str) -> CommandResult {
  CommandResult { exit_code, stderr: "dotlabel: {message}\n" }
}

pub const blank = `{"width": 9, "height": 2}`

pub const one_bar_code = `
  {"width": 50, "height": 4, "codes": [
    {"kind": "bar", "data": "42", "box": {"x": 0, "y": 0, "width": 50, "height": 4}}]}
  `

pub const parcel: Str = embed "../../examples/parcel.json"
pub const parcel_data: Str = embed "../../examples/parcel-data.json"

pub const one_letter = `
  {"width": 8, "height": 9, "texts": [
    {"text": "{bin}", "box": {"x": 1, "y": 0, "width": 7, "height": 9}}]}
  `

pub const day = "id,bin,note\n1,A,\"two\nlines\"\n2,B,\n\"\"\"\",é,\"a, b\"\n4,C,\n5,WW,\n"

pub const run_day = "design --table day --dot 1 --spread 0"

pub fn with_day(scene: fn()) {
  scenarios.run(main.main, autostart: false, files: [("design", one_letter), ("day", day)], scene)
}
