import ./screen { Density, Dimensions }

const rectangle = Dimensions { width: 300, height: 250 }

fn offer_of(srcset: Str, sizes: Str = "", media: Str = "") -> Offer {
  Offer {
    condition: condition.read_media(css_syntax.parse(media)),
    candidates: read_srcset(srcset, :folder([])),
    sizes: read_sizes(css_syntax.parse(sizes)),
  }
}

fn names(offers: [Offer], density: Density, viewport: Dimensions? = rectangle) -> Text {
  possible_targets(offers, Screen { viewport, density })
    .map(target => if target is :file(path) { Text(path) } else { "{target}" })
    .join(" ")
}

fn taken(srcset: Str, sizes: Str, density: Density) -> Text {
  names([offer_of(srcset, sizes)], density)
}

test taken {
  "c 3x, a, b 2x", "", 1                              => "a"
  "c 3x, a, b 2x", "", 1.5                            => "b"
  "c 3x, a, b 2x", "", 2                              => "b"
  "c 3x, a, b 2x", "", 4                              => "c"
  "a 2x, b 2x", "", 1                                 => "a"
  "a 2x, b 2x", "", 3                                 => "a"
  "a,b 1x,c 2x", "", 1                                => "a,b"
  "data:image/gif;base64,AA, b 2x", "", 1             => "embedded"
  "a -1x, b 0w, c 1x 2x, d wide, e 9x", "", 1         => "e"
  " , ", "", 1                                        => ""
  "a 300w 250h, b 600w, c 900w", "", 2                => "b"
  "a 300w, b 600w, c 900w", "50vw", 2                 => "a"
  "a 300w, b 600w, c 900w", "(min-width: 400px) 100px, 450px", 2 => "c"
  "a 300w, b 600w, c 900w", "(hover) 100px, 300px", 2 => "a b"
  "a 300w, b 600w, c 900w", "calc(100vw - 1px)", 1    => "a b c"
  "a 300w, b 600w", "0", 1                            => "a"
}

test "the first offer that holds is taken, and one that only may hold doesn't hide the rest" {
  offers = [
    offer_of("print", media: "print"),
    offer_of("dark", media: "(prefers-color-scheme: dark)"),
    offer_of("sharp", media: "(min-resolution: 2x)"),
    offer_of("plain"),
  ]
  expect names(offers, 1) == "dark plain"
  expect names(offers, 2) == "dark sharp"
}

test "in a nested frame, only a width in pixels settles the choice" {
  expect names([offer_of("a 300w, b 600w")], 1, none) == "a b"
  expect names([offer_of("a 300w, b 600w", "300px")], 1, none) == "a"
}

test "the density is the lowest that's enough, or else the highest" (
  densities: List<u8>,
  wanted: u8,
) {
  best = densities.filter(density => density >= wanted).min() else densities.max()
  expected = if best is some(density) { densities.find(density) } else { none }
  expect best_density(densities.map(density => F64(density)), F64(wanted)) == expected
}

test "any srcset and sizes can be read" (srcset: Text, sizes: Text) {
  _ = taken(srcset, sizes, 2) catch TooDeep(_) { return }
}
