// Reads CSS into a tree of words, strings and brackets, with its comments dropped and its escapes
// decoded. Like a browser, it accepts any text, and closes whatever is still open at the end.
import scan

pub type Node =
  | word(Text)     // a name, or a number with its unit
  | at_word(Text)  // such as @media, in lower case and without the @
  | string(Text)
  | url(Text)               // with or without quotes
  | call(Text, List<Node>)  // a function, by its lower-case name, or plain parentheses by ""
  | brackets(List<Node>)
  | block(List<Node>)
  | mark(Char)
  | space
  | flaw  // follows a string, an address or a piece of a token that a browser would reject

const spaces = ascii_set(" \t\n\r\x0c")

// Fails with TooDeep if brackets are nested far deeper than in any real stylesheet.
pub fn parse(source: Str) -> List<Node> {
  var input = scan.new(source)
  read_nodes(edit input, none)
}

fn read_nodes(edit input: scan.Scanner, closer: Char?) -> List<Node> {
  max_depth 256

  var nodes = List<Node>()
  while input.peek() is some(c) {
    if input.eat("/*") {
      _ = input.eat_until_text("*/")
      _ = input.eat("*/")
      if input.peek() is some(next) and would_be_one_token(nodes.last(), next) { nodes.push(:flaw) }
    } else if (closer is none and (input.eat("<!--") or input.eat("-->")))
        or not input.eat_while(spaces).is_empty() {
      if nodes.last() is not some(:space) { nodes.push(:space) }
    } else if c is '"' | '\'' {
      add_string(edit input, edit nodes)
    } else if is_word_char(c) or c == '\\' {
      word = read_word(edit input)
      name = word.lower_ascii()
      if not input.eat("(") {
        nodes.push(:word(word))
      } else if name == "url" and not is_at_quote(edit input) {
        add_unquoted_url(edit input, edit nodes)
      } else {
        arguments = read_nodes(edit input, ')')
        if name == "url" and arguments.first() is some(:string(address)) {
          nodes.push(:url(address))
          if trim(arguments).size > 1 { nodes.push(:flaw) }
        } else {
          nodes.push(:call(name, arguments))
        }
      }
    } else {
      _ = input.next()
      if closer == c { break }
      nodes.push(match c {
        '@' => :at_word(read_word(edit input).lower_ascii())
        '(' => :call("", read_nodes(edit input, ')'))
        '[' => :brackets(read_nodes(edit input, ']'))
        '{' => :block(read_nodes(edit input, '}'))
        else => :mark(c)
      })
    }
  }

  nodes
}

// To a browser, #top, 50% and +1 are each one token, which a comment breaks in two.
fn would_be_one_token(last: read Node?, next: Char) -> Bool {
  match last {
    some(:mark('#')) => is_word_char(next) or next == '\\'
    some(:mark('+')) => next is '0'..='9' | '.'
    some(:word(_)) => next == '%'
    else => false
  }
}

fn is_word_char(c: Char) -> Bool {
  c is 'a'..='z' | 'A'..='Z' | '0'..='9' | '-' | '_' | '.' or Int(c) >= 0x80
}

fn read_word(edit input: scan.Scanner) -> Text {
  var word = ""
  loop {
    word.add(input.eat_chars_while(is_word_char))
    if not input.eat("\\") { return word }

    // Any but a letter keeps its backslash, since .a\:hover isn't .a:hover and \31 isn't a number.
    var escaped = ""
    add_escaped(edit input, edit escaped)
    if not (escaped.get(0) is some(c) and c.is_letter()) { word.push('\\') }
    word.add(escaped)
  }
}

// Skips any spaces first.
fn is_at_quote(edit input: scan.Scanner) -> Bool {
  input.skip_while(spaces)
  input.peek() is some('"' | '\'')
}

fn add_unquoted_url(edit input: scan.Scanner, edit nodes: List<Node>) {
  var address = "", has_space = false, is_flawed = false
  while input.next() is some(c) and c != ')' {
    if c is ' ' | '\t' | '\n' | '\r' | '\x0c' {
      has_space = true
    } else if has_space or c is '"' | '\'' | '(' | '\x00'..='\x1f' | '\x7f' {
      is_flawed = true
    }

    if c == '\\' { add_escaped(edit input, edit address) } else { address.push_char(c) }
  }

  nodes.push(:url(address.trim_chars(spaces)))
  if is_flawed { nodes.push(:flaw) }
}

// A line break ends a string, so a missing quote doesn't swallow the rest of the stylesheet.
fn add_string(edit input: scan.Scanner, edit nodes: List<Node>) {
  quote = input.next()
  var text = ""
  while input.next() is some(c) and c != quote {
    if c is '\n' | '\r' | '\x0c' { return nodes.append([:string(text), :flaw]) }
    if c == '\\' { add_escaped(edit input, edit text) } else { text.push_char(c) }
  }

  nodes.push(:string(text))
}

// Reads what follows a backslash: a line break, up to six hex digits, or any other character.
fn add_escaped(edit input: scan.Scanner, edit text: Text) {
  if input.eat("\r\n") or input.eat("\n") or input.eat("\r") { return }

  var code = 0, digit_count = 0
  while digit_count < 6 and input.peek()?.to_digit(16) is some(digit) {
    _ = input.next()
    code = code * 16 + digit
    digit_count += 1
  }

  if digit_count == 0 {
    if input.next() is some(c) { text.push_char(c) }
    return
  }

  text.push_char(Char.of(u32(code)) else '\u{fffd}')
  if not input.eat("\r\n") and input.peek_byte() is some(c) and spaces.has(c) { _ = input.next() }
}

pub fn Node.is_keyword(self, keyword: Str) -> Bool {
  self is :word(word) and word.equals_no_case_ascii(keyword)
}

// Whether a word is a number without a sign or an exponent, followed by this unit.
pub fn is_amount(word: Str, unit: Str) -> Bool {
  (whole, fraction) = (word.strip_suffix(unit) else return false).cut('.')
  digits = fraction else whole
  not digits.is_empty() and (whole + digits).bytes.all(c => c.is_digit())
}

pub fn without_spaces(nodes: [Node]) -> List<Node> { nodes.filter(node => node is not :space) }

// Splits a list at its commas, and trims the spaces around each item.
pub fn items(nodes: [Node]) -> List<[Node]> {
  nodes.split_where(node => node is :mark(',')).map(item => trim(item))
}

pub fn trim(nodes: [Node]) -> [Node] {
  start = nodes.find_where(node => node is not :space) else return nodes[..0]
  end = nodes.find_last_where(node => node is not :space) else return nodes[..0]
  nodes[start..end + 1]
}

// Writes nodes back as text, so that two lists of them can be compared.
pub fn spelling(nodes: [Node]) -> Text {
  var text = ""
  for at, node in nodes {
    would_join =
      nodes.get(at - 1) is some(:word(_) | :at_word(_)) and node is :word(_) | :call(_, _) | :url(_)
    if would_join { text.add("/**/") }
    text.add(match node {
      :word(word) => word
      :at_word(name) => "@{name}"
      :string(string) => quoted(string)
      :url(address) => "url({quoted(address)})"
      :call(name, inner) => "{name}({spelling(inner)})"
      :brackets(inner) => "[{spelling(inner)}]"
      :block(inner) => "\{{spelling(inner)}}"
      :mark(c) => "{c}"
      :space => " "
      :flaw => "\u{fffd}"
    })
  }

  text
}

fn quoted(text: Str) -> Text {
  "\"" + text.replace("\\", "\\\\").replace("\"", "\\\"") + "\""
}

pub fn has_keyword(nodes: [Node], keyword: Str) -> Bool {
  nodes.any(node => match node {
    :call(_, arguments) => has_keyword(arguments, keyword)
    else => node.is_keyword(keyword)
  })
}
