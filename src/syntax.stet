// What the rules file and the log have in common: lines of words, comments and mistakes.

// A mistake on the line that's being read.
pub data Mistake { message: Text }

pub data BadLine { line: Int, message: Text }

pub fn mistake(message: Str) -> Mistake { Mistake { message } }

// Calls `read` with the number and the words of each line that has any. A word that begins with #
// starts a comment.
pub fn each_line(text: Str, read: fn(Int, [Str]) fails Mistake) {
  var line = 0
  for content in text.trim_prefix("\u{feff}").split('\n') {
    line += 1
    var words = content.words().list()
    if words.find_where(word => word.starts_with("#")) is some(comment) { words.truncate(comment) }
    if words.is_empty() { continue }
    read(line, words) catch e { fail BadLine { line, message: e.message } }
  }
}
