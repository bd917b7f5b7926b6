import ./placement { Placement }
import ./report
import ./samples { banner_of }
import ./screen { Density }
import ./verdict

fn contents_of(path: Str) -> List<u8> {
  match path {
    "a" | "copy" | "spare" => List.filled(100, u8(1))
    "other" => List.filled(100, u8(2))
    "big" => List.filled(900, u8(3))
    "noted.jpg" => concat([[0xff, 0xd8, 0xff, 0xfe, 0, 7], "hello"])
    else => panic("{path} was opened")
  }
}

fn savings_for(source: Str, names: [Str]) -> List<Saving> {
  sample = banner_of([("index.html", source)], names.map(name => (name, contents_of(name).size)))
  slot = Placement { publisher: "Daily", name: "Side", width: 300, height: 250 }
  find(sample, verdict.inspect(sample, [slot]).loads, path => contents_of(path))
}

test "each kind of saving is found, with the largest first" {
  source = `<img src=noted.jpg><img src=a><img src=copy><img src=other srcset="big 2x">`
  expect savings_for(source, ["noted.jpg", "a", "copy", "other", "big"]) == [
    Saving { change: :use_lower_density(2, 1), bytes: 800 },
    Saving { change: :merge_copies(["a", "copy"]), bytes: 100 },
    Saving { change: :strip_metadata("noted.jpg"), bytes: 9 },
  ]
  expect savings_for("<img src=a>", ["a", "spare", "big"])
    == [Saving { change: :remove_unused, bytes: 1000 }]
}

test "copies that never load together save nothing" {
  expect savings_for(`<img src=a srcset="copy 2x">`, ["a", "copy"]) == []
}

// A way to waste some bytes in a banner, which the report should offer to save.
data Waste { kind: WasteKind, bytes: WastedBytes }
type WasteKind = unused_file | second_copy | jpeg_comment | sharper_picture
type WastedBytes = Int where 5 <= it <= 2000  // A JPEG's comment of one byte takes five.

// The saving's bytes, and its line in the report with single spaces.
data Advice { bytes: Int, line: Text }

fn Advice.new(bytes: Int, words: Str) -> Advice {
  Advice { bytes, line: "{bytes.with_commas()} bytes {words}" }
}

data WastefulBanner {
  page: Text = "",
  files: Map<Text, List<u8>> = Map(),
  top_density: Int = 1,
  advice: List<Advice> = [],
}

fn WastefulBanner.new(wastes: [Waste]) -> WastefulBanner {
  var made = WastefulBanner {}, unused_bytes = 0
  for at, waste in wastes {
    filler = List.filled(waste.bytes, u8(at))  // No two wastes have identical files.
    match waste.kind {
      :unused_file => {
        made.files["{at}"] = filler
        unused_bytes += waste.bytes
      }
      :second_copy => {
        made.page.add("<img src={at}a><img src={at}b>")
        made.files["{at}a"] = filler
        made.files["{at}b"] = filler
        made.advise(waste, "refer to just one of the identical {at}a, {at}b")
      }
      :jpeg_comment => {
        made.page.add("<img src={at}.jpg>")
        length = u16(waste.bytes - 2).be_bytes()
        made.files["{at}.jpg"] = concat([[0xff, 0xd8, 0xff, 0xfe], length, filler[4..]])
        made.advise(waste, "strip the metadata from {at}.jpg")
      }
      :sharper_picture => {
        (lower, higher) = (made.top_density, made.top_density + 1)
        made.top_density = higher
        made.page.add("<img srcset='empty {lower}x, {at} {higher}x'>")
        made.files["empty"] = []
        made.files["{at}"] = filler
        made.advise(waste, "give {higher}x screens the files for {lower}x")
      }
    }
  }

  if unused_bytes > 0 {
    made.advice.push(Advice(unused_bytes, "off the folder remove the unused files"))
  }

  made
}

fn WastefulBanner.advise(edit self, waste: Waste, change: Str) {
  @advice.push(Advice(waste.bytes, "off the load {change}"))
}

// The report's lines under "Largest savings", with single spaces.
fn WastefulBanner.lines_shown(self) -> List<Text> {
  var sizes = List<(Str, Size)>()
  for name, file in @files { sizes.push((name, file.size)) }
  sample = banner_of([("index.html", @page)], sizes)
  densities = List.filled_by(@top_density, at => Density(at + 1))
  slot = Placement { publisher: "Daily", name: "Side", width: 300, height: 250, densities }
  inspection = verdict.inspect(sample, [slot])
  found = find(sample, inspection.loads, path => @files[path])
  text = report.write(sample, [slot], inspection, found)
  (_, some(rows)) = text.cut_text("Largest savings\n") else return []
  rows.lines().map(line => line.words().list().join(" "))
}

test "the ten largest savings are shown, largest first, or all of them if there are fewer" (
  wastes: [Waste; 16],
) {
  for count in 0..=wastes.size {
    wasteful = WastefulBanner(wastes[..count])
    lines = wasteful.lines_shown()
    expect lines.size == min(wasteful.advice.size, 10)

    // Each line is the largest of those that aren't shown above it. A tie may go either way.
    var remaining = copy wasteful.advice
    for line in lines {
      largest = remaining.filter(one => remaining.all(other => other.bytes <= one.bytes))
      expect largest.map(advice => advice.line).has(line)
      remaining.retain(advice => advice.line != line)
    }
  }
}
