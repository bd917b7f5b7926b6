// A ~ stands for a back quote.
fn found(source: Str) -> Text { strings_in(source.replace("~", "`")).join("|") }

test found {
  `f('a', "b", ~c~)`                       => "a|b|c"
  `'img\/a' + "é"`                         => "img/a|é"
  `'it\'s' + "\\" + '\x61'`                => `it\'s|\\|\x61`
  `"see 'a' // /*" + 'b'`                  => "see 'a' // /*|b"
  "// Don't use 'a'\r'b' /* 'c'\n*/ 'd'"   => "b|d"
  "<!-- 'a'\nn-->'b'\n --> 'c'"            => "b"
  "'a\n'b' 'c"                             => "b"
  "'a\\\r\n' + 'b'"                        => "a\\\r\n|b"
  `/*/ 'a'`                                => ""
  `~a?v=${ {b: 'c'}[~d~] }e${f}g~ + 'h'`   => `a?v=${|c|d|h`
  `<p>Sale</p><img src="a"/><img src="b">` => "a|b"
}

// Each of these is a whole statement, or a comment, with no string in it.
table Filler              | source: Str {
  line_comment            | "// Don't \"a\" `\n"
  block_comment           | "/* it's\n // */"
  quotes_in_pattern       | "a = /['\"`]/g;"
  slashes_in_pattern      | `a.split(/\/*[/']\//);`
  pattern_after_keyword   | "return /'/;"
  pattern_after_condition | "if (f(a)) /'/.test(a);"
  pattern_after_block     | `{} /'/.test(a);`
  pattern_after_dots      | "f(.../'/.exec(a));"
  divided_name            | "é = é / 2;"
  divided_number          | "a = 1./2;"
  divided_call            | "if (f(a) / 2);"
  divided_item            | "a = b[0] /* half */ / 2;"
  divided_property        | "a = b.return / 2;"
  divided_count           | "a = b++ / 2;"
}

table Quote | mark: Str {
  single    | "'"
  double    | "\""
  back      | "`"
}

type Piece = filler(Filler) | string(Quote) | wrapped_in_template

test "strings are found between any comments, divisions and regular expressions" (
  pieces: List<Piece>,
) {
  var source = "", expected = List<Text>()
  for at, piece in pieces {
    match piece {
      :filler(filler) => source.add(filler.source)
      :string(quote) => {
        source.add("f({quote.mark}//{at}/*{quote.mark} / 2);")
        expected.push("//{at}/*")
      }
      :wrapped_in_template => {
        source = "`$\{() => \{{source}}}'`;"
        expected.insert(0, "$\{")
      }
    }
  }

  expect strings_in(source) == expected
}

test "any text can be read, and no part of it is in two strings" (source: Text) {
  expect strings_in(source).sum(string => string.size) <= source.size
}
