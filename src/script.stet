// The lines of a script.
import ./scan { Limit }
import ./span { Span }

pub type Action =
  | begin
  | read(key: Text)
  | read_at(key: Text, digits: Text)  // They have no leading zeros, but may not fit in an Int.
  | scan(range: Span, limit: Limit?)
  | write(key: Text, value: Text?)  // A delete is a write of none.
  | commit
  | abort

pub type Line =
  | blank
  | show(keys: List<Text>)  // With no keys, it shows them all.
  | step(session: Text, action: Action)

pub table Mistake | message: Str {
  not_utf8        | "the line isn't UTF-8"
  no_session      | "expected SESSION: ACTION, or show"
  unknown_action  | "expected begin, read, scan, write, delete, commit or abort"
  no_key          | "expected a key"
  no_value        | "expected a value after the key"
  extra_words     | "there are too many words"
  bad_point       | "expected read KEY at N, where N is digits alone"
  bad_scan        | "expected scan [prefix P] [from A | after A] [before B] [limit N]"
  bad_limit       | "expected a limit from 1 to 1000000000"
}

// A line that stops the script.
pub data BadLine { line_number: Int, message: Text }

pub fn parse_line(bytes: [u8]) -> Line {
  text = (bytes.utf8() else fail Mistake.not_utf8).trim()
  if text.is_empty() or text.starts_with("#") { return :blank }

  (first, rest) = cut_word(text)
  if first == "show" { return :show(rest.words().map(key => "{key}")) }

  (session, some(action)) = text.cut(':') else fail Mistake.no_session
  if session.is_empty() or session.bytes.any(byte => byte.is_space()) { fail Mistake.no_session }
  :step(session, parse_action(action.trim()))
}

fn parse_action(text: Str) -> Action {
  (verb, operands) = cut_word(text)
  match verb {
    "begin" | "commit" | "abort" if not operands.is_empty() => fail Mistake.extra_words
    "begin" => :begin
    "commit" => :commit
    "abort" => :abort
    "read" => parse_read(operands)
    "scan" => parse_scan(operands)
    "delete" => :write(only_key(operands), none)
    "write" => {
      (key, value) = cut_word(operands)
      if key.is_empty() { fail Mistake.no_key }
      if value.is_empty() { fail Mistake.no_value }
      :write(key, value)
    }
    else => fail Mistake.unknown_action
  }
}

fn parse_read(operands: Str) -> Action {
  (key, rest) = cut_word(operands)
  (keyword, digits) = cut_word(rest)
  if keyword != "at" { return :read(only_key(operands)) }
  if digits.is_empty() or not digits.bytes.all(byte => byte.is_digit()) { fail Mistake.bad_point }

  start = digits.bytes.find_where(byte => byte != '0') else (digits.size - 1)
  :read_at(key, digits[start..])
}

fn parse_scan(operands: Str) -> Action {
  var words = operands.words().map(word => "{word}")
  var range = span.with_prefix(take_part(edit words, "prefix") else "")
  if take_part(edit words, "from") is some(first) {
    range = range.at_least(first)
  } else if take_part(edit words, "after") is some(start) {
    range = range.above(start)
  }

  if take_part(edit words, "before") is some(end) { range = range.below(end) }
  limit = take_part(edit words, "limit")
  if not words.is_empty() { fail Mistake.bad_scan }
  :scan(range, limit.map(digits => parse_limit(digits)))
}

// If the words start with this keyword and its operand, removes both and returns the operand.
fn take_part(edit words: List<Text>, keyword: Str) -> Text? {
  if words.size < 2 or words[0] != keyword { return none }
  _ = words.remove(0)
  words.remove(0)
}

fn parse_limit(digits: Str) -> Limit {
  number = digits.parse_digits(10) else fail Mistake.bad_limit
  Limit.of(number) else fail Mistake.bad_limit
}

fn only_key(operands: Str) -> Str {
  (key, rest) = cut_word(operands)
  if key.is_empty() { fail Mistake.no_key }
  if not rest.is_empty() { fail Mistake.extra_words }
  key
}

// Splits a trimmed text into its first word and the trimmed rest.
fn cut_word(text: Str) -> (Str, Str) {
  end = text.bytes.find_where(byte => byte.is_space()) else text.size
  (text[..end], text[end..].trim())
}
