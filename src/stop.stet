// Why a run can't go on, in words for the user.
pub data Stop { lines: List<Text> } where not lines.is_empty()

pub fn Stop.new(message: Str) -> Stop { Stop { lines: [message] } }

// Begins the first line with what went wrong before this did.
pub fn Stop.after(self, cause: Str) -> Stop {
  Stop { lines: ["{cause}; {@lines[0]}"] + @lines[1..] }
}
