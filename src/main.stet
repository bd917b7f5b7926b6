import cli
import io
import json
import system
import ./address { FilePath }
import ./crawl
import ./folder { BannerFolder }
import ./placement
import ./report
import ./savings
import ./verdict { Verdict }
import ./weights { Weights }

// Traces what an HTML banner loads, and says which placements' limits it meets.
data Options {
  banner: cli.File,
  limits: cli.File,               // the publishers' placements, as JSON
  weights: cli.File?,             // what outside addresses weigh, as JSON
  page: PageName = "index.html",  // the banner's first page, in its folder
}

type PageName = Text where address.is_file_path(it), "must be a path inside the banner's folder"

Options is cli.Cli {
  banner as "FOLDER",
  limits as "-l --limits FILE",
  weights as "--weights FILE",
  page as "--page NAME"
}

fn exit_code(verdicts: [Verdict]) -> u8 {
  claim (result == 0) == verdicts.any(each => each is :eligible)
  claim (result == 1) == verdicts.all(each => each is :refused(_))
  claim result is 0 | 1 | 3  // 2 is kept for a banner that couldn't be inspected.

  if verdicts.any(each => each is :eligible) { return 0 }
  if verdicts.any(each => each is :partly_checked) { 3 } else { 1 }
}

fn read_weights(file: cli.File?) -> Weights {
  if file is some(given) { weights.read(io.read(given.path())) } else { Map() }
}

fn run(options: Options) -> u8 {
  placements = placement.read(io.read(options.limits.path()))
  measured = read_weights(options.weights)
  source = BannerFolder.open(options.banner.path())
  traced =
    crawl.read_banner(FilePath(options.page), source.files(), measured, path => source.read(path))
  inspection = verdict.inspect(traced, placements)
  possible_savings = savings.find(traced, inspection.loads, path => source.read(path))
  io.write_stdout(report.write(traced, placements, inspection, possible_savings))
  exit_code(inspection.verdicts)
}

pub fn main() -> u8 {
  options = cli.read<Options>("banner-inspector") catch e { return cli.report(e) }
  run(options) catch e {
    message = match e {
      io.Error(error) => error.unquoted()
      json.Error(error) => "{options.limits.text()}: {error}"
      weights.Invalid(error) => {
        file = options.weights else panic("only a weights file can be invalid")
        "{file.text()}: {error.reason}"
      }
      crawl.Unreadable(file) => "{file.path}: {file.reason}"
    }

    io.report(2, "banner-inspector: {system.unquoted_line(message)}")
  }
}
