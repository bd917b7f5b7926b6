// Writes what was found as tables, for the team to read.
import unicode { Align }
import ./address { FilePath }
import ./banner { Banner }
import ./contents { Fault, Gap }
import ./load { Load, Request }
import ./placement { Placement }
import ./savings { Saving }
import ./screen { Screen, density_label }
import ./verdict { Inspection, Refusal, Verdict }

type Rows = List<List<Text>>

pub fn write(
  banner: Banner,
  placements: [Placement],
  inspection: Inspection,
  savings: [Saving],
) -> Text {
  size = banner.declared_size()?.label() else "no declared size"
  file_count = banner.files.size.with_noun("file", "files")
  [
    section("Banner", [
      ["{banner.entry}: {size}, {file_count}, {bytes(contents.folder_bytes(banner))}"],
    ]),
    section("Only partly checked", contents.gaps(banner).map(((path, gap)) => gap_row(path, gap))),
    section("Broken references", fault_rows(banner)),
    placements_section(banner, placements, inspection),
    section("Why it's refused", refusal_rows(placements, inspection.verdicts)),
    loads_sections(inspection.loads),
    section("Unused files{caution(banner)}", unused_rows(banner), [:left, :right]),
    section("Largest savings", saving_rows(banner, savings), [:right]),
  ]
    .filter(text => not text.is_empty())
    .join("\n")
}

// All text from the banner passes through here, where control characters are replaced.
fn section(title: Str, rows: [List<Text>], alignments: [Align] = []) -> Text {
  if rows.is_empty() { return "" }
  "{title}\n" + unicode.format_table(rows, alignments).lines().map(line => "  {line}\n").join("")
}

fn bytes(count: Int) -> Text {
  "{count.with_commas()} {if count == 1 { "byte" } else { "bytes" }}"
}

fn gap_row(source: FilePath, gap: Gap) -> List<Text> {
  reason = match gap {
    :script => "has a script, which wasn't run"
    :outside(address) => "refers to {address}, which wasn't fetched or weighed"
    :weighed(address) => "refers to {address}, which was weighed but not fetched"
    :framed(path) => "frames {path}, which isn't a page"
    :playlist(path) => "plays {path}, a playlist that wasn't read"
    :embedded => "has a page or a stylesheet in a data: address, which wasn't read"
    :unknown_address =>
      "has a picture that depends on a variable or a function, which wasn't followed"
    :doubt(doubt) => "has {doubt.description}"
  }

  ["{source} {reason}"]
}

fn fault_rows(banner: Banner) -> Rows {
  rows = banner.mentions.filter_map(
    mention => fault_row(mention.source, try contents.fault_in(banner, mention))
  )
  Set.of(rows).into_list()
}

fn fault_row(source: FilePath, fault: Fault) -> List<Text> {
  reason = match fault {
    :missing(path) => "{path}, which isn't a regular file in the folder"
    :escapes(written) => "{written}, which leaves the folder"
    :invalid(written) => "{written}, which isn't an address that can be loaded"
  }

  ["{source} refers to {reason}"]
}

table verdict_label(verdict: Verdict) -> Str {
  :eligible       => "eligible"
  :partly_checked => "partly checked"
  :refused(_)     => "refused"
}

fn placements_section(banner: Banner, placements: [Placement], inspection: Inspection) -> Text {
  var rows: Rows = [
    ["Publisher", "Placement", "Size", "Bytes", "Limit", "Requests", "Limit", "Verdict"],
  ]
  for at, placement in placements {
    var most_bytes = 0, most_requests = 0
    for density in placement.densities {
      load = inspection.loads[verdict.screen_for(banner, placement, density)]
      weighing = verdict.weighing_for(banner, placement, density)
      most_bytes = max(most_bytes, inspection.counted[weighing])
      most_requests = max(most_requests, load.requests.size)
    }

    rows.push([
      placement.publisher,
      placement.name,
      placement.dimensions().label(),
      most_bytes.with_commas(),
      placement.max_bytes?.with_commas() else "-",
      most_requests.with_commas(),
      placement.max_requests?.with_commas() else "-",
      verdict_label(inspection.verdicts[at]),
    ])
  }

  section("Placements", rows, [:left, :left, :left, :right, :right, :right, :right])
}

fn refusal_rows(placements: [Placement], verdicts: [Verdict]) -> Rows {
  var rows: Rows = []
  for at, placement in placements {
    :refused(refusals) = verdicts[at] else continue
    for refusal in refusals {
      rows.push([placement.publisher, placement.name, refusal_text(refusal)])
    }
  }

  rows
}

fn refusal_text(refusal: Refusal) -> Text {
  match refusal {
    :wrong_size(size) => "the banner is {size.label()}"
    :broken_references => "the banner has broken references"
    :too_heavy(density, weight, limit) =>
      "{bytes(weight - limit)} too heavy at {density_label(density)}"
    :too_many_requests(density, count, limit) => {
      "{(count - limit).with_noun("request", "requests")} too many at {density_label(density)}"
    }
    :folder_too_heavy(weight, limit) => "the folder is {bytes(weight - limit)} too heavy"
    :host_not_allowed(host) => "{host} isn't an allowed host"
    :forbidden(kind) => "it doesn't accept {kind.plural}"
  }
}

// Each size has a table, with a row for each file and a column for each density.
fn loads_sections(loads: Map<Screen, Load>) -> Text {
  viewports = Set.of(loads.keys().filter_map(screen => screen.viewport))
  viewports
    .map(viewport => {
      screens = loads.keys()
        .filter(screen => screen.viewport == viewport)
        .sorted_by(screen => screen.density)
      var rows: Rows = [row("File", screens.map(screen => density_label(screen.density)))]
      rows.append(load_rows(screens.map(screen => loads[screen])))
      section(
        "What loads at {viewport.label()}",
        rows,
        [Align.left] + screens.map(_ => Align.right),
      )
    })
    .join("\n")
}

fn load_rows(loads: [Load]) -> Rows {
  columns = loads.map(load => Set.of(load.requests))
  requests = Set.of(loads.flat_map(load => load.requests)).keys()
  var rows: Rows = requests.sorted_by(request => request.name()).map(request => {
    row(
      request.name(),
      columns.map(column => if column.has(request) { weight_cell(request) } else { "-" }),
    )
  })

  rows.push(row("Total bytes", loads.map(load => load.bytes().with_commas())))
  rows.push(row("Requests", loads.map(load => load.requests.size.with_commas())))
  rows
}

fn weight_cell(request: Request) -> Text {
  match request {
    :file(_, size) | :outside(_, some(size)) => size.with_commas()
    :outside(_, none) => "?"
  }
}

fn row(heading: Str, cells: [Text]) -> List<Text> { [Text(heading)] + cells }

// A script may load a file that nothing else refers to.
fn caution(banner: Banner) -> Str {
  if contents.is_fully_checked(banner) { "" } else { ", if nothing unchecked needs them" }
}

fn unused_rows(banner: Banner) -> Rows {
  contents.unused_files(banner)
    .keys()
    .sorted_by(path => (-banner.files[path], path[..]))
    .map(path => row(path, [bytes(banner.files[path])]))
}

const savings_shown = 10

fn saving_rows(banner: Banner, savings: [Saving]) -> Rows {
  savings.first_items(savings_shown).map(saving => {
    (place, advice) = match saving.change {
      :remove_unused => ("folder", "remove the unused files{caution(banner)}")
      :merge_copies(paths) => ("load", "refer to just one of the identical {paths.join(", ")}")
      :strip_metadata(path) => ("load", "strip the metadata from {path}")
      :use_lower_density(from, to) =>
        ("load", "give {density_label(from)} screens the files for {density_label(to)}")
    }

    row(bytes(saving.bytes), ["off the {place}", advice])
  })
}
