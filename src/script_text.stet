// The rules for a script's text: where a line ends, what's a comment, and what a name may be. They
// see to it that a script does what it appears to say in an editor.
import unicode
import unicode/forms

// A mistake in a line, before its number is known.
pub data Problem { text: Text }

// ## Lines and comments

// Ends every line with LF, since `lines` doesn't take a carriage return alone for a line end.
pub fn with_line_feeds(script: Str) -> Text { script.replace("\r\n", "\n").replace("\r", "\n") }

// Returns the words of a line, up to any comment.
pub fn command_words(line: Str) -> List<Str> { without_comment(line).words().list() }

// A comment begins with a word that begins with `#`.
fn without_comment(line: Str) -> Str {
  for at, byte in line.bytes {
    if byte == '#' and (at == 0 or line[at - 1].is_space()) {
      check_comment(line[at..])
      return line[..at]
    }
  }

  line
}

// An editor may show what follows one of these as a command on a line of its own.
fn check_comment(comment: Str) {
  for char in comment.chars {
    if char is '\u{b}' | '\u{c}' | '\u{85}' | '\u{2028}' | '\u{2029}' {
      fail Problem {
        text: "a comment can't contain {code_point(char)}, which may look like a line break",
      }
    }
  }
}

// ## Names

// These show as nothing or as a space, though Unicode counts them as symbols, letters or marks.
const blanks: List<Char> = [
  '\u{2800}',   // Braille pattern blank
  '\u{fffc}',   // Object replacement character
  '\u{13441}',  // Egyptian hieroglyph full blank
  '\u{13442}',  // Egyptian hieroglyph half blank
  '\u{16fe4}',  // Khitan small script filler
  '\u{1d159}',  // Musical symbol null notehead
]

// Returns the composed form of a reel's name or a reason, which all of its spellings share.
pub fn parse_name(what: Str, word: Str) -> Text {
  claim if succeeds { is_composed(result) }

  // A hidden character would let one name pass for another in a transcript, or control a terminal.
  // This looks at the word as it's written, since composing turns some spaces into others.
  for char in word.chars {
    if not unicode.is_printable(char) or unicode.is_default_ignorable(char) or blanks.has(char) {
      fail Problem { text: "{what} can't contain {code_point(char)}, which doesn't show" }
    }
  }

  proof forms.form_matches_spec(:nfc, word)
  proof forms.form_is_idempotent(:nfc, word)
  unicode.nfc(word)
}

pub spec fn is_composed(name: Str) -> Bool {
  forms.normalize_spec(:nfc, utf8_chars(name)) == utf8_chars(name)
}

fn code_point(char: Char) -> Text { "U+{Int(char).hex(4).upper_ascii()}" }
