import ./samples { rectangle_at_2x }
import ./screen { Dimensions }

fn on_rectangle(queries: Str) -> Truth { read_media(css_syntax.parse(queries)).on(rectangle_at_2x) }

test on_rectangle {
  ""                                         => :yes
  "print"                                    => :no
  "not print"                                => :yes
  "print, SCREEN"                            => :yes
  "only screen and (min-resolution: 192dpi)" => :yes
  "(min-resolution: 2.01dppx)"               => :no
  "(max-resolution: 70dpcm)"                 => :no
  "(-webkit-min-device-pixel-ratio: 1.5)"    => :yes
  "(min--moz-device-pixel-ratio: 3), (-o-min-device-pixel-ratio: 5/2)" => :no
  "(resolution >= 2x)"                       => :yes
  "(resolution > 2x)"                        => :no
  "(1x < resolution <= 2x)"                  => :yes
  "(2x < resolution <= 3x)"                  => :no
  "(width: 300px) and (max-height: 16em)"    => :yes
  "(min-width: 301px) or (not (orientation: portrait))" => :yes
  "not screen and (min-aspect-ratio: 6 / 5)" => :no
  "(prefers-color-scheme: dark)"             => :maybe
  "not (prefers-color-scheme: dark)"         => :maybe
  "(hover) and (min-resolution: 3x)"         => :no
  "(min-width: calc(1px + 2px))"             => :maybe
  "(min-width: + 1px)"                       => :maybe
  "(min-width: nanpx)"                       => :maybe
  "(orientation: landscape)"                 => :yes
  "(aspect-ratio: 1/0)"                      => :maybe
  "screen and"                               => :maybe
}

test "in a nested frame, the density is known and the width isn't" {
  in_frame = Screen { viewport: none, density: 2 }
  expect read_media(css_syntax.parse("(min-width: 1px)")).on(in_frame) == :maybe
  expect read_media(css_syntax.parse("(resolution: 2x)")).on(in_frame) == :yes
}

test "a range means the same from either side" (comparison: Comparison, offset: Bool?) {
  width = match offset {
    none => 300
    some(true) => 301
    some(false) => 299
  }

  expected = (comparison.symbol.has('<') and 300 < width)
    or (comparison.symbol.has('=') and 300 == width)
    or (comparison.symbol.has('>') and 300 > width)
  expect (on_rectangle("(width {comparison.symbol} {width}px)") == :yes) == expected
  expect (on_rectangle("({width}px {mirrored(comparison).symbol} width)") == :yes) == expected
}

test "a range with two signs is only understood if they point the same way" {
  (first, second) = (each(Comparison.all).symbol, each(Comparison.all).symbol)
  is_valid = (first.has('<') and second.has('<')) or (first.has('>') and second.has('>'))
  expect (on_rectangle("(300px {first} width {second} 300px)") != :maybe) == is_valid
  expect on_rectangle("(width {first} 300px {second} width)") == :maybe
  expect on_rectangle("(1px {first} width {second} 300px {first} width)") == :maybe
}

fn open_in_frame(queries: Str) -> Condition {
  read_media(css_syntax.parse(queries)).left_open(Screen { viewport: none, density: 2 })
}

fn ask_the_same(first: Str, second: Str) -> Bool { open_in_frame(first) == open_in_frame(second) }

test ask_the_same {
  "(hover: none)", "print, screen and (HOVER:none) and (resolution: 2x)" => true
  "(min-width: 16px)", "(width >= 1em)"  => true
  "(hover: none)", "(hover: hover)"      => false
  "(hover)", "not (hover)"               => false
  "(min-width: 1px)", "(max-width: 1px)" => false
}

fn scope_in_frame(queries: Str) -> Scope { open_in_frame(queries).scope() }

test scope_in_frame {
  "(prefers-color-scheme: dark)"        => :browser
  "(hover), print and (width: 1px)"     => :browser
  "(hover) and (orientation: portrait)" => :page
  "not (min-width: calc(1px + 2px))"    => :page
}

test "what's left open is as true as the whole condition" (whole: Condition, screen: Screen) {
  expect whole.left_open(screen).on(screen) == whole.on(screen)
}

test "what a frame leaves open decides as the whole condition would, at any size" (
  whole: Condition,
  screen: Screen,
) {
  expect whole.left_open(Screen { ..screen, viewport: none }).on(screen) == whole.on(screen)
}

// If one of these were taken to hold, it would hide the picture that a browser falls back on.
test "a query that a browser may drop never surely holds" {
  query = each(
    "(min-device-pixel-ratio: 2)",
    "(min--moz-device-pixel-ratio: 2)",
    "(-o-min-device-pixel-ratio: 2/1)",
    "(-webkit-min-device-pixel-ratio: 3/2)",
    "not all and (min-device-pixel-ratio: 3)",
    "(-webkit-min-width: 1px)",
    "(min-resolution: 2 dppx)",
    "(min-resolution: 2.x)",
    "(min - width: 1px)",
    "(width > = 1px)",
    "screen or (width: 1px)",
    "(width: 300px) and screen",
    "only (width: 300px)",
    "not (width: 1px) and (height: 1px)",
    "not and",
    "not 3d",
    "(screen and (width: 300px))",
  )
  expect on_rectangle(query) == :maybe
  expect on_rectangle("{query}, (min-resolution: 2x)") == :yes
}
