// Lists all that a banner refers to, which its hosts, kinds, broken references and unused files are
// judged by.
import ./address { FilePath }
import ./banner { Banner, Document, Mention }
import ./kind
import ./offer { all_targets }
import ./page { Page, Reference }
import ./stylesheet { Rule }
import ./variable_folders
import ./weights

// Takes the banner's pages and sheets in the order that they were found, which the report keeps.
pub fn in_banner(banner: Banner, documents: Set<Document>) -> Set<Mention> {
  var mentions = Set<Mention>()
  for document in documents { mentions.extend(in_document(banner, document)) }
  for source in variable_folders.files_with_guesses(banner) {
    mentions.add(Mention { source, kind: :picture, target: :unknown })
  }

  mention_loads(banner, edit mentions)
  mentions
}

// What one page's tags and styles refer to, including those in its sheets, but not its scripts.
pub fn by_page_itself(banner: Banner, path: FilePath, page: Page) -> List<Mention> {
  var mentions = List<Mention>()
  mention_references(path, page.references, edit mentions)
  mentions.retain(mention => not mention.is_indirect)
  for (source, rules) in banner.styles_of(path, page.own_cascades()) {
    mention_rules(source, rules, edit mentions)
  }

  mentions
}

fn in_document(banner: Banner, document: Document) -> List<Mention> {
  var mentions = List<Mention>()
  match document {
    :sheet(id) => mention_rules(id.path, banner.sheets[id], edit mentions)
    :page(source) => for page in banner.pages[source] {
      for rules in page.cascades() { mention_rules(source, rules, edit mentions) }
      mention_references(source, page.references, edit mentions)
    }
  }

  mentions
}

fn mention_references(source: FilePath, references: [Reference], edit mentions: List<Mention>) {
  for reference in references {
    for target in all_targets(reference.offers) {
      mentions.push(Mention {
        source,
        kind: reference.kind,
        target,
        is_indirect: reference.is_named,
        is_playlist: reference.playlists.has(target),
      })
    }
  }
}

fn mention_rules(source: FilePath, rules: [Rule], edit mentions: List<Mention>) {
  for rule in rules {
    match rule {
      :imports(sheet) => mentions.push(Mention { source, kind: :stylesheet, target: sheet.target })
      :declares(declaration) => for target in declaration.targets() {
        mentions.push(Mention { source, kind: declaration.kind, target })
      }
      :uses(_) | :registers(_, _) | :rolls_back => {}
    }
  }
}

// No one file refers to what an outside address loads, so it's put down to the first page.
fn mention_loads(banner: Banner, edit mentions: Set<Mention>) {
  addresses: List<Text> = mentions.filter_map(mention => {
    if mention.target is :outside(outside) { outside.address } else { none }
  })

  for loaded in weights.loaded_by(banner.weights, addresses) {
    mentions.add(Mention {
      source: banner.entry,
      kind: kind.by_extension(loaded.extension()),
      target: :outside(loaded),
      is_indirect: true,
    })
  }
}
