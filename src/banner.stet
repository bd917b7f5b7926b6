// A banner's files, and all the pages and stylesheets that its first page leads to on any screen.
import glue
import graph
import ./address { Base, FilePath, Target, is_page, is_xml }
import ./encoding { Encoding }
import ./kind { Kind }
import ./names
import ./offer { all_targets }
import ./page { Page, Reference }
import ./screen { Dimensions }
import ./stylesheet { Import, Rule }
import ./variable_folders
import ./variable_pruning
import ./weights { Weights }

// The size in bytes of each regular file in the folder.
pub type Files = Map<FilePath, Size>

// One file's reference to something, whether or not any screen takes it.
pub data Mention {
  source: FilePath,
  kind: Kind,
  target: Target,
  is_indirect: Bool = false,  // a script names it, or an outside address loads it
  is_playlist: Bool = false,
}

// A stylesheet is read once for each encoding that it's given by what loads it.
pub data SheetId { path: FilePath, inherited: Encoding }

pub data Banner {
  entry: FilePath,
  files: Files,
  weights: Weights,
  pages: Map<FilePath, List<Page>> = Map(),  // each is followed by those in its srcdoc attributes
  sheets: Map<SheetId, List<Rule>> = Map(),
  mentions: Set<Mention> = Set(),
  linked: Set<FilePath> = Set(),               // files that a click leads to, and icons
  direct_pages: Set<FilePath> = Set(),         // those that are reached without any script's names
  lent: Map<FilePath, Set<Encoding>> = Map(),  // to each framed page, by the pages that frame it
}

pub data Unreadable { path: FilePath, reason: Text }

type Document = page(FilePath) | sheet(SheetId)

// `read_file` is only called with paths that are in `files`.
pub fn read<E>(
  take entry: FilePath,
  take files: Files,
  take weights: Weights,
  read_file: fn(FilePath) -> List<u8> fails E,
) -> Banner {
  if not files.has(entry) {
    fail Unreadable { path: entry, reason: "the folder has no such page" }
  }

  var banner = Banner { entry, files, weights }, found = Set.of([Document.page(entry)])
  banner.add_documents(edit found, 0, read_file)
  banner.direct_pages = Set.of(banner.pages.keys())

  var cache: names.Cache = Map(), done = 0
  while done < found.size {
    first_new = found.size
    if found.key_at(done) is :page(path) {
      banner.add_names(path, edit found, edit cache, read_file)
    }

    banner.add_documents(edit found, first_new, read_file)
    done += 1
  }

  banner.doubt_lent_encodings(read_file)

  // What a variable refers to isn't known until all its uses have been read.
  variable_folders.resolve_where_used(edit banner)
  variable_pruning.drop_those_without_pictures(edit banner)
  banner.leave_pictures_to_pages()
  for document in found { banner.mentions.extend(banner.mentions_in(document)) }
  for source in variable_folders.files_with_guesses(banner) {
    banner.mentions.add(Mention { source, kind: :picture, target: :unknown })
  }

  banner.mention_loads()
  banner
}

// Reads the documents from `first` on, and all that their tags and styles lead to.
fn Banner.add_documents<E>(
  edit self,
  edit found: Set<Document>,
  first: Size,
  read_file: fn(FilePath) -> List<u8> fails E,
) {
  var done = first
  while done < found.size {
    match found.key_at(done) {
      :page(path) => @add_page(path, read_file(path), edit found)
      :sheet(id) => @add_sheet(id, read_file(id.path), edit found)
    }

    done += 1
  }
}

fn Banner.add_names<E>(
  edit self,
  path: FilePath,
  edit found: Set<Document>,
  edit cache: names.Cache,
  read_file: fn(FilePath) -> List<u8> fails E,
) {
  for position in 0..@pages[path].size {
    named = names.on_page(@pages[path][position], self, edit cache, read_file)
    if named.is_empty() { continue }
    names.add_to(edit @pages[path][position], named)
    @follow(@pages[path][position], edit found)
  }
}

const too_deep = "its styles have brackets that are nested too deeply"

fn Banner.add_page(edit self, path: FilePath, bytes: [u8], edit found: Set<Document>) {
  media_type = if is_xml(path) { "text/xml" } else { "text/html" }
  first_guess = Encoding.unstated.decode(bytes, media_type)
  var pages = read_pages(path, first_guess)

  // As in a browser, a page is read again if its encoding turns out to be another.
  declared =
    encoding.of_page(bytes, if is_xml(path) { :unstated } else { pages[0].declared_encoding })
  read_as = declared.or_else(@lent.get(path)?.key_at(0) else :unstated)
  source = read_as.decode(bytes, media_type)
  if source != first_guess { pages = read_pages(path, source) }

  pages[0].declared_encoding = declared
  for position, edit each_page in pages {
    each_page.set_encoding(if position == 0 { read_as } else { read_as.lent() })
    @follow(each_page, edit found)
  }

  @pages[path] = pages
}

fn read_pages(path: FilePath, source: Str) -> List<Page> {
  page.read(source, Base.of_file(path), is_xml(path)) catch e {
    fail match e {
      TooDeep(_) => Unreadable { path, reason: too_deep }
      glue.LibraryError(error) => Unreadable { path, reason: "html.parser failed: {error.message}" }
    }
  }
}

// A page is only read in one encoding, though each of its frames may lend it another.
fn Banner.doubt_lent_encodings<E>(edit self, read_file: fn(FilePath) -> List<u8> fails E) {
  for path, encodings in copy @lent {
    first = @pages[path][0]
    others = encodings.keys().filter(other => other != first.encoding)
    if others.is_empty() or first.declared_encoding is not :unstated { continue }

    styles = @styles_of(path, @pages[path].flat_map(each => each.cascades()))
    if Set.of(styles.map(each => each.0)).any(file => {
      bytes = read_file(file)
      others.any(other => other.decode(bytes) != first.encoding.decode(bytes))
    }) {
      @pages[path][0].doubts.push(:two_encodings)
    }
  }
}

fn Banner.follow(edit self, each_page: Page, edit found: Set<Document>) {
  for rules in each_page.cascades() { found.extend(@imports_in(rules).map(id => :sheet(id))) }
  for reference in each_page.references {
    if not reference.is_document { continue }
    for target in all_targets(reference.offers) {
      file = @file_at(target) else continue
      if not is_page(file) { continue }
      found.add(:page(file))
      if not is_xml(file) {
        @lent.get_or_insert(file, Set()).add(each_page.encoding.lent())
      }
    }
  }

  @linked.extend(each_page.icons.filter_map(target => @file_at(target)))
  for target in each_page.links {
    file = @file_at(target) else continue
    @linked.add(file)
    if is_page(file) { found.add(:page(file)) }
  }
}

fn Banner.add_sheet(edit self, id: SheetId, bytes: [u8], edit found: Set<Document>) {
  read_as = encoding.of_sheet(bytes, id.inherited)
  var rules = stylesheet.read_sheet(read_as.decode(bytes), Base.of_file(id.path)) catch TooDeep(_) {
    fail Unreadable { path: id.path, reason: too_deep }
  }

  stylesheet.pass_on(read_as, edit rules)
  found.extend(@imports_in(rules).map(inner => :sheet(inner)))
  @sheets[id] = rules
}

// Returns none unless it's a file that the folder has.
pub fn Banner.sheet_for(self, sheet: Import) -> SheetId? {
  SheetId { path: try @file_at(sheet.target), inherited: sheet.encoding }
}

pub fn Banner.imports_in(self, rules: [Rule]) -> List<SheetId> {
  rules.filter_map(rule => if rule is :imports(sheet) { @sheet_for(sheet) } else { none })
}

// Returns the sheets that these rules import, directly or in turn.
pub fn Banner.sheets_behind(self, cascades: [[Rule]]) -> Set<SheetId> {
  linked = cascades.flat_map(rules => @imports_in(rules))
  graph.reachable(linked, outer => @imports_in(@sheets[outer]))
}

// Returns a page's rules and those of their sheets, each with the file that they're in.
pub fn Banner.styles_of(self, path: FilePath, cascades: [[Rule]]) -> List<(FilePath, [Rule])> {
  var styles = cascades.map(rules => (path, rules))
  for sheet in @sheets_behind(cascades) { styles.push((sheet.path, @sheets[sheet][..])) }

  styles
}

fn Banner.leave_pictures_to_pages(edit self) {
  for path in @pages.keys() {
    for position in 0..@pages[path].size {
      if not @pages[path][position].has_names() { continue }
      own = @own_mentions(path, @pages[path][position])
      names.leave_to_page(edit @pages[path][position], own)
    }
  }
}

// What one page's tags and styles refer to, including those in its sheets.
fn Banner.own_mentions(self, path: FilePath, each_page: Page) -> List<Mention> {
  var mentions = List<Mention>()
  mention_references(path, each_page.references, edit mentions)
  mentions.retain(mention => not mention.is_indirect)
  for (source, rules) in @styles_of(path, each_page.own_cascades()) {
    mention_rules(source, rules, edit mentions)
  }

  mentions
}

fn Banner.mentions_in(self, document: Document) -> List<Mention> {
  var mentions = List<Mention>()
  match document {
    :sheet(id) => mention_rules(id.path, @sheets[id], edit mentions)
    :page(source) => for each_page in @pages[source] {
      for rules in each_page.cascades() { mention_rules(source, rules, edit mentions) }
      mention_references(source, each_page.references, edit mentions)
    }
  }

  mentions
}

fn mention_references(source: FilePath, references: [Reference], edit mentions: List<Mention>) {
  for reference in references {
    for target in all_targets(reference.offers) {
      mentions.push(Mention {
        source,
        kind: reference.kind,
        target,
        is_indirect: reference.is_named,
        is_playlist: reference.playlists.has(target),
      })
    }
  }
}

fn mention_rules(source: FilePath, rules: [Rule], edit mentions: List<Mention>) {
  for rule in rules {
    match rule {
      :imports(sheet) => mentions.push(Mention { source, kind: :stylesheet, target: sheet.target })
      :declares(declaration) => for target in declaration.targets() {
        mentions.push(Mention { source, kind: declaration.kind, target })
      }
      :uses(_) | :registers(_, _) | :rolls_back => {}
    }
  }
}

// No one file refers to these, so they're put down to the first page.
fn Banner.mention_loads(edit self) {
  addresses: List<Text> = @mentions.filter_map(mention => {
    if mention.target is :outside(outside) { outside.address } else { none }
  })

  for loaded in weights.loaded_by(@weights, addresses) {
    @mentions.add(Mention {
      source: @entry,
      kind: kind.by_extension(loaded.extension()),
      target: :outside(loaded),
      is_indirect: true,
    })
  }
}

pub fn Banner.rules_by_file(self) -> List<(FilePath, [Rule])> {
  var found = List<(FilePath, [Rule])>()
  for id, rules in @sheets { found.push((id.path, rules[..])) }
  for path, pages in @pages {
    for each_page in pages {
      for rules in each_page.cascades() { found.push((path, rules)) }
    }
  }

  found
}

// Returns banners that load what this one would without its scripts' names, and without its
// weights, as far as it has either. Their mentions aren't brought up to date.
pub fn Banner.without_an_addition(self) -> List<Banner> {
  var lesser = List<Banner>()
  if @pages.size > @direct_pages.size
      or @pages.any((_, pages) => pages.any(each => each.has_names())) {
    lesser.push(@without_names())
  }

  if not @weights.is_empty() { lesser.push(@without_weights()) }
  lesser
}

fn Banner.without_names(self) -> Banner {
  var lesser = self
  variable_folders.resolve_without_names(edit lesser)
  lesser.pages.retain((path, _) => @direct_pages.has(path))
  for _, edit pages in lesser.pages {
    for edit each_page in pages {
      each_page.references.retain(each => not each.is_named)
      each_page.named_styles.clear()
    }
  }

  lesser
}

fn Banner.without_weights(self) -> Banner {
  var lesser = Banner { ..self, weights: Map() }
  for _, edit pages in lesser.pages {
    for edit each_page in pages {
      each_page.references.retain(each => {
        not (each.is_named and all_targets(each.offers).any(target => target is :outside(_)))
      })
    }
  }

  lesser
}

// Returns none unless the target is a file that the folder has.
pub fn Banner.file_at(self, target: Target) -> FilePath? {
  if target is :file(path) and @files.has(path) { path } else { none }
}

pub fn Banner.declared_size(self) -> Dimensions? { @pages[@entry][0].declared_size }
