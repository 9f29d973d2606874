// Why a command failed, and the exit code that README.md gives for that.

pub table Trouble     | exit_code: u8 {
  refused             | 1
  bad_input           | 2
  frame_not_saved     | 3
  links_not_printed   | 3
  no_room_for_sandbox | 3
  report_not_printed  | 4  // The frame was saved.
}

pub data Failure { trouble: Trouble, message: Text }
