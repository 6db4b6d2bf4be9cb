// What the tests in end_to_end/ share. They run the real main on a simulated machine.
import server/scenarios { CommandResult, main_host, read_file }

pub const black = "'EE BB DD KBKB aa mm'"
pub const two_blacks = "'looks black' 'looks black'"
pub const untested = "Untested alleles start out equally likely, whatever the breed."

pub fn with_tool(scene: fn()) { scenarios.run(main, autostart: false, scene) }

pub fn saved_picture() -> Text { read_file("litter.svg") else panic("it wasn't saved") }

// Every file on the machine, with what it holds.
pub fn all_files() -> Map<Text, List<u8>> { main_host().edit_disk(disk => copy disk.files) }

pub fn refusal(message: Str) -> CommandResult {
  CommandResult { exit_code: 2, stderr: "coats: {message} (see --help)\n" }
}
