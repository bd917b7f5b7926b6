// Finds the strings in a script, without running it or parsing more than its tokens.
import scan { Scanner }

// Returns them in order, without their quotes. The only escape that's decoded is \/.
pub fn strings_in(source: Str) -> List<Text> {
  var reader = Reader { scanner: scan.new(source) }
  while not reader.scanner.is_at_end() {
    if not reader.skip_space_or_comment() { reader.read_token() }
  }

  reader.strings.map(string => string.replace("\\/", "/"))
}

// A slash divides after a value, and anywhere else it starts a regular expression.
type Previous =
  | value
  | dot        // a keyword after it is only a property's name
  | condition  // a keyword such as `if`, whose brackets are followed by a statement
  | other

type Reader {
  scanner: Scanner,
  strings: List<Str> = [],
  previous: Previous = :other,
  brackets: List<Previous> = [],  // what came before each ( that's open
  braces: List<Brace> = [],
}

type Brace = block | substitution

const spaces = ascii_set(" \t\n\r\x0b\x0c")
const line_ends = ascii_set("\n\r")
const word_ends = ascii_set_where(c => not (c.is_letter() or c.is_digit() or c is '_' | '$' | '#'))

// Scripts also take HTML's comment marks for comments of one line.
fn Reader.skip_space_or_comment(edit self) -> Bool {
  start = @scanner.offset()
  starts_line = @scanner.eat_while(spaces).find_in(line_ends) is not none
  if @scanner.eat("/*") {
    _ = @scanner.eat_until_text("*/")
    _ = @scanner.eat("*/")
  } else if @scanner.eat("//") or @scanner.eat("<!--") or (starts_line and @scanner.eat("-->")) {
    _ = @scanner.eat_until_one_of(line_ends)
  }

  @scanner.offset() > start
}

fn Reader.read_token(edit self) {
  word = @scanner.eat_until_one_of(word_ends)
  if not word.is_empty() {
    if word[0].is_digit() { _ = @scanner.eat(".") }
    @previous = if @previous == :dot { :value } else { after_word(word) }
  } else if @scanner.eat("++") or @scanner.eat("--") or @scanner.eat("</") {
    @previous = :value  // The last is an end tag, in a script that holds markup for another.
  } else if @scanner.next() is some(mark) {
    @previous = @read_mark(mark)
  }
}

table after_word(word: Str) -> Previous {
  "for" or "if" or "while" or "with" => :condition
  "await" or "case" or "default" or "do" or "else" => :other
  "return" or "throw" or "typeof" or "void" or "yield" => :other
  else                               => :value
}

fn Reader.read_mark(edit self, mark: Char) -> Previous {
  match mark {
    '"' | '\'' | '`' => return @read_string(mark)
    '/' if @previous != :value => {
      @skip_regular_expression()
      return :value
    }
    '(' => @brackets.push(@previous)
    ')' => if @brackets.pop() != :condition { return :value }
    '{' => @braces.push(:block)
    '}' => if @braces.pop() == :substitution { return @read_string('`', is_continued: true) }
    ']' => return :value
    '.' => return :dot
    else => {}
  }

  :other
}

// A template is kept up to and including its first ${. So it only names a file if that's in its
// query or its fragment, where it can't change which file loads.
fn Reader.read_string(edit self, quote: Char, is_continued: Bool = false) -> Previous {
  start = @scanner.offset()
  while @scanner.next() is some(next) {
    if next == quote {
      if not is_continued { @strings.push(@scanner.text[start..@scanner.offset() - 1]) }
      break
    }

    if quote == '`' and next == '$' and @scanner.eat("\{") {
      if not is_continued { @strings.push(@scanner.text_since(start)) }
      @braces.push(:substitution)
      return :other
    }

    if quote != '`' and next is '\n' | '\r' { break }
    if next == '\\' and not @scanner.eat("\r\n") { _ = @scanner.next() }
  }

  :value
}

fn Reader.skip_regular_expression(edit self) {
  var is_in_class = false
  while @scanner.next() is some(next) {
    match next {
      '\\' => _ = @scanner.next()
      '[' => is_in_class = true
      ']' => is_in_class = false
      '/' if not is_in_class => return
      '\n' | '\r' => return
      else => {}
    }
  }
}
