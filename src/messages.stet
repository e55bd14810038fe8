// What the commands share in talking to the user.
import io
import printf
import ./catalog { File }

// A reason to stop that isn't a failing disk.
pub data Refusal { message: Text }

pub fn Refusal.new(take message: Text) -> Refusal { Refusal { message } }

pub fn say(line: Str) { Console.print(printf.replace_control_chars(line)) }

pub fn warn(message: Str) {
  io.print_error("parity: {printf.replace_control_chars(message)}")
}

pub fn size_text(bytes: Int) -> Text { printf.format_size(bytes, :decimal) }

pub fn files_text(files: [File]) -> Text {
  "{files.size.with_noun("file", "files")} ({size_text(files.sum(file => file.size))})"
}
