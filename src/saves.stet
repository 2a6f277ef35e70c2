// Keeps the text of a save in a file. No other module may write to the disk.
import io

const longest_name = 40

fn is_name(name: Str) -> Bool {
  1 <= name.size <= longest_name
    and name.bytes.all(byte => byte.is_letter() or byte.is_digit() or byte == '-')
}

// Returns whatever follows the word `save`, in its own case, or none for any other line.
pub fn name_asked(line: Str) -> Str? {
  command = try line.words().first()
  if not command.equals_no_case_ascii("save") { return none }
  line.trim()[command.size..].trim()
}

// Returns the line to print.
pub fn save(name: Str, text: Str) -> Text {
  claim io.save.calls.size
    == if 1 <= name.size <= 40
        and every byte in name.bytes { byte is 'a'..='z' | 'A'..='Z' | '0'..='9' | '-' } {
          1
        } else {
          0
        }

  claim never uses files except [io.save]

  if not is_name(name) {
    return "No. A name is 1 to {longest_name} letters, digits or hyphens."
  }

  // Because the name is data, this refuses a link, which would lead to some other file.
  file = "{name}.floe"
  io.save("./{name}.floe", text) catch _ { return "No. Can't save to {file}." }

  "Saved to {file}."
}

pub fn load(path: Path) -> Text { io.read(path).utf8_lossy() }
