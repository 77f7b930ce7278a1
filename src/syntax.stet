// What the rules file and the log have in common: lines of words, comments and mistakes.

// A mistake on the line that's being read.
pub data Mistake { message: Text }

pub data BadLine { line: Int, message: Text }

pub fn mistake(message: Str) -> Mistake { Mistake { message } }

// Calls `read` with the number and the words of each line that has any. A word that begins with #
// starts a comment, unless `keeps` accepts it, given the words before it.
pub fn each_line(text: Str, keeps: fn([Str], Str) -> Bool, read: fn(Int, [Str]) fails Mistake) {
  var line = 0
  for content in text.trim_prefix("\u{feff}").split('\n') {
    line += 1
    var words = List<Str>()
    for word in content.words() {
      if word.starts_with("#") and not keeps(words, word) { break }
      words.push(word)
    }

    if words.is_empty() { continue }
    read(line, words) catch e { fail BadLine { line, message: e.message } }
  }
}

// For a file in which every word that begins with # starts a comment.
pub fn keeps_none(_before: [Str], _word: Str) -> Bool { false }
