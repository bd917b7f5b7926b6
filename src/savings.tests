import ./placement { Placement }
import ./samples { banner_of }
import ./verdict

fn contents_of(path: Str) -> List<u8> {
  match path {
    "a" | "copy" | "spare" => List.filled(100, u8(1))
    "other" => List.filled(100, u8(2))
    "big" => List.filled(900, u8(3))
    "noted.jpg" => concat([[0xff, 0xd8, 0xff, 0xfe, 0, 7], "hello"])
    else => panic("{path} was opened")
  }
}

fn savings_for(source: Str, names: [Str]) -> List<Saving> {
  sample = banner_of([("index.html", source)], names.map(name => (name, contents_of(name).size)))
  slot = Placement { publisher: "Daily", name: "Side", width: 300, height: 250 }
  find(sample, verdict.inspect(sample, [slot]).loads, path => contents_of(path))
}

test "each kind of saving is found, with the largest first" {
  source = `<img src=noted.jpg><img src=a><img src=copy><img src=other srcset="big 2x">`
  expect savings_for(source, ["noted.jpg", "a", "copy", "other", "big"]) == [
    Saving { change: :use_lower_density(2, 1), bytes: 800 },
    Saving { change: :merge_copies(["a", "copy"]), bytes: 100 },
    Saving { change: :strip_metadata("noted.jpg"), bytes: 9 },
  ]
  expect savings_for("<img src=a>", ["a", "spare", "big"])
    == [Saving { change: :remove_unused, bytes: 1000 }]
}

test "copies that never load together save nothing" {
  expect savings_for(`<img src=a srcset="copy 2x">`, ["a", "copy"]) == []
}
