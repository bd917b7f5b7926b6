fn is_recognized(declaration: Str) -> Bool {
  (property, value) = declaration.cut(':')
  is_surely_valid(property, css_syntax.parse(value else panic("it needs a colon")))
}

test "common declarations are recognized" {
  expect is_recognized(
    each(
      `BACKGROUND: URL(a) No-Repeat`,
      `background: #fff url("a b") no-repeat -10px 50% / 100% auto fixed`,
      `background:url(a)0 0/cover,rgba(0, 0, 0, .5) none top left padding-box`,
      `background-image: url(a), none`,
      `-webkit-mask: -webkit-image-set(url(a) 1x, "b" 1.5dppx type("image/png")) center`,
      `border-image: url(a) 30 round`,
      `cursor: url(a) 4 4, url(b), pointer`,
      `content: url(a)`,
      `fill: none`,
      `--hero: url(a) anything`,
    )
  )
}

test "a shorthand with a mistake isn't recognized" {
  rest = each(
    "norepeat",
    "url(b)",
    "none",
    "repeat-x repeat-y",
    "red blue",
    "#ff",
    "#ggg",
    "# fff",
    "rgb(0, 0)",
    "10",
    "10 px",
    "50 %",
    "1.px",
    "left right",
    "top 5px",
    "left no-repeat top",
    "/ cover",
    "0 0 /",
    "0 0 / -1px",
    "0 / cover auto",
    "0 / 1px 1px 1px",
    "cover",
    ",",
    "red, url(b)",
    "color: red",
    "!ie",
  )
  expect not is_recognized("background: url(a) {rest}")
}

test "a value that its property doesn't take isn't recognized" {
  expect not is_recognized(
    each(
      `background-image: url(a) no-repeat`,
      `background-image: url(a)\9`,
      `background-image: url(a b)`,
      `background-image: url("a" b)`,
      `background-image: image-sett(url(a) 1x)`,
      `background-image: image-set(url(a) 1x url(b) 2x)`,
      `background-image: image-set(url(a) 300w)`,
      `background-image: image-set()`,
      `background-image: url(a), -moz-linear-gradient(red, blue)`,
      `background: url(a) \31 0px`,
      `mask: url(a) red`,
      `mask: url(a) fixed`,
      `list-style-image: url(a), url(b)`,
      `cursor: url(a)`,
      `fill: image-set("a" 1x)`,
      `color: url(a)`,
      `--hero: url(a))`,
      `--hero: url(a'b)`,
    )
  )
}
