// Keeps the text of a save in a file. No other module may write to the disk.
import io

pub const longest_name = 40

pub type Refusal = bad_name | not_written(file: Text)

fn is_name(name: Str) -> Bool {
  1 <= name.size <= longest_name
    and name.bytes.all(byte => byte.is_letter() or byte.is_digit() or byte == '-')
}

// Returns the file's name. The text isn't made unless the name is allowed.
pub fn save(name: Str, make_text: fn() -> Text) -> Text {
  claim io.save.calls.size
    == if 1 <= name.size <= 40
        and every byte in name.bytes { byte is 'a'..='z' | 'A'..='Z' | '0'..='9' | '-' } {
          1
        } else {
          0
        }

  claim never uses files except [io.save]

  if not is_name(name) { fail Refusal.bad_name }

  // Because the name is data, this refuses a link, which would lead to some other file.
  file = "{name}.floe"
  io.save("./{name}.floe", make_text()) catch _ { fail Refusal.not_written(file) }
  file
}

pub fn load(path: Path) -> Text { io.read(path).utf8_lossy() }
