// A banner's files, and all the pages and stylesheets that its first page leads to on any screen.
import graph
import ./address { FilePath, Target }
import ./encoding { Encoding }
import ./kind { Kind }
import ./page { Page }
import ./screen { Dimensions }
import ./stylesheet { Import, Rule }
import ./weights { Weights }

// The size in bytes of each regular file in the folder.
pub type Files = Map<FilePath, Size>

// One file's reference to something, whether or not any screen takes it.
pub data Mention {
  source: FilePath,
  kind: Kind,
  target: Target,
  is_indirect: Bool = false,  // a script names it, or an outside address loads it
  is_playlist: Bool = false,
}

// A stylesheet is read once for each encoding that it's given by what loads it.
pub data SheetId { path: FilePath, inherited: Encoding }

pub data Banner {
  entry: FilePath,
  files: Files,
  weights: Weights,
  pages: Map<FilePath, List<Page>> = Map(),  // each is followed by those in its srcdoc attributes
  sheets: Map<SheetId, List<Rule>> = Map(),
  mentions: Set<Mention> = Set(),
  linked: Set<FilePath> = Set(),        // files that a click leads to, and icons
  direct_pages: Set<FilePath> = Set(),  // those that are reached without any script's names
}

pub type Document = page(FilePath) | sheet(SheetId)

// Returns none unless it's a file that the folder has.
pub fn Banner.sheet_for(self, sheet: Import) -> SheetId? {
  SheetId { path: try @file_at(sheet.target), inherited: sheet.encoding }
}

pub fn Banner.imports_in(self, rules: [Rule]) -> List<SheetId> {
  rules.filter_map(rule => if rule is :imports(sheet) { @sheet_for(sheet) } else { none })
}

// Returns the sheets that these rules import, directly or in turn.
pub fn Banner.sheets_behind(self, cascades: [[Rule]]) -> Set<SheetId> {
  linked = cascades.flat_map(rules => @imports_in(rules))
  graph.reachable(linked, outer => @imports_in(@sheets[outer]))
}

// Returns a page's rules and those of their sheets, each with the file that they're in.
pub fn Banner.styles_of(self, path: FilePath, cascades: [[Rule]]) -> List<(FilePath, [Rule])> {
  var styles = cascades.map(rules => (path, rules))
  for sheet in @sheets_behind(cascades) { styles.push((sheet.path, @sheets[sheet][..])) }

  styles
}

pub fn Banner.rules_by_file(self) -> List<(FilePath, [Rule])> {
  var found = List<(FilePath, [Rule])>()
  for id, rules in @sheets { found.push((id.path, rules[..])) }
  for path, pages in @pages {
    for each_page in pages {
      for rules in each_page.cascades() { found.push((path, rules)) }
    }
  }

  found
}

// Returns none unless the target is a file that the folder has.
pub fn Banner.file_at(self, target: Target) -> FilePath? {
  if target is :file(path) and @files.has(path) { path } else { none }
}

pub fn Banner.declared_size(self) -> Dimensions? { @pages[@entry][0].declared_size }
