// Reads a banner's files, from its first page to all that its tags, styles and scripts lead to.
import glue
import ./address { Base, FilePath, is_page }
import ./banner { Banner, Document, Files, SheetId }
import ./encoding
import ./mentions
import ./names
import ./offer { all_targets }
import ./page { Page }
import ./page_encodings { PageEncodings }
import ./stylesheet { Rule }
import ./variable_folders
import ./variable_pruning
import ./weights { Weights }

pub data Unreadable { path: FilePath, reason: Text }

// `read_file` is only called with paths that are in `files`.
pub fn read_banner<E>(
  take entry: FilePath,
  take files: Files,
  take weights: Weights,
  read_file: fn(FilePath) -> List<u8> fails E,
) -> Banner {
  if not files.has(entry) {
    fail Unreadable { path: entry, reason: "the folder has no such page" }
  }

  var banner = Banner { entry, files, weights }
  var crawl = Crawl { found: Set.of([Document.page(entry)]) }
  crawl.read_documents(edit banner, read_file)
  banner.direct_pages = Set.of(banner.pages.keys())
  crawl.read_names(edit banner, read_file)
  banner.linked = take crawl.linked
  for path in crawl.encodings.pages_in_doubt(banner, read_file) {
    banner.pages[path][0].doubts.push(:two_encodings)
  }

  // What a variable refers to isn't known until all its uses have been read.
  variable_folders.resolve_where_used(edit banner)
  variable_pruning.drop_those_without_pictures(edit banner)
  leave_pictures_to_pages(edit banner)
  banner.mentions = mentions.in_banner(banner, crawl.found)
  banner
}

type Crawl {
  found: Set<Document>,
  read_count: Size = 0,  // the first this many have been read
  linked: Set<FilePath> = Set(),
  encodings: PageEncodings = PageEncodings(),
}

// Reads the documents that have been found, and all that their tags and styles lead to.
fn Crawl.read_documents<E>(
  edit self,
  edit banner: Banner,
  read_file: fn(FilePath) -> List<u8> fails E,
) {
  while @read_count < @found.size {
    match @found.key_at(@read_count) {
      :page(path) => @add_page(edit banner, path, read_file(path))
      :sheet(id) => @add_sheet(edit banner, id, read_file(id.path))
    }

    @read_count += 1
  }
}

// Adds what each page's scripts name, and reads the documents among those, which may name more.
fn Crawl.read_names<E>(
  edit self,
  edit banner: Banner,
  read_file: fn(FilePath) -> List<u8> fails E,
) {
  var cache: names.Cache = Map(), done = 0
  while done < @found.size {
    if (copy @found.key_at(done)) is :page(path) {
      for position in 0..banner.pages[path].size {
        named = names.on_page(banner.pages[path][position], banner, edit cache, read_file)
        if named.is_empty() { continue }
        names.add_to(edit banner.pages[path][position], named)
        @follow(banner, banner.pages[path][position])
      }
    }

    @read_documents(edit banner, read_file)
    done += 1
  }
}

const too_deep = "its styles have brackets that are nested too deeply"

fn Crawl.add_page(edit self, edit banner: Banner, path: FilePath, bytes: [u8]) {
  pages = @encodings.read_pages(path, bytes) catch e {
    fail match e {
      TooDeep(_) => Unreadable { path, reason: too_deep }
      glue.LibraryError(error) => Unreadable { path, reason: "html.parser failed: {error.message}" }
    }
  }

  for page in pages { @follow(banner, page) }
  banner.pages[path] = pages
}

fn Crawl.add_sheet(edit self, edit banner: Banner, id: SheetId, bytes: [u8]) {
  read_as = encoding.of_sheet(bytes, id.inherited)
  var rules = stylesheet.read_sheet(read_as.decode(bytes), Base.of_file(id.path)) catch TooDeep(_) {
    fail Unreadable { path: id.path, reason: too_deep }
  }

  stylesheet.pass_on(read_as, edit rules)
  @follow_imports(banner, rules)
  banner.sheets[id] = rules
}

fn Crawl.follow(edit self, banner: Banner, page: Page) {
  for rules in page.cascades() { @follow_imports(banner, rules) }
  for reference in page.references {
    if not reference.is_document { continue }
    for target in all_targets(reference.offers) {
      file = banner.file_at(target) else continue
      if not is_page(file) { continue }
      @found.add(:page(file))
      @encodings.note_frame(file, page)
    }
  }

  @linked.extend(page.icons.filter_map(target => banner.file_at(target)))
  for target in page.links {
    file = banner.file_at(target) else continue
    @linked.add(file)
    if is_page(file) { @found.add(:page(file)) }
  }
}

fn Crawl.follow_imports(edit self, banner: Banner, rules: [Rule]) {
  @found.extend(banner.imports_in(rules).map(id => :sheet(id)))
}

fn leave_pictures_to_pages(edit banner: Banner) {
  for path in banner.pages.keys() {
    for position in 0..banner.pages[path].size {
      if not banner.pages[path][position].has_names() { continue }
      own = mentions.by_page_itself(banner, path, banner.pages[path][position])
      names.leave_to_page(edit banner.pages[path][position], own)
    }
  }
}
