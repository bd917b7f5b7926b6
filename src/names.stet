// Finds the files and the listed addresses that a page's scripts name.
import ./address { Base, FilePath, Target }
import ./banner { Banner, Mention }
import ./condition { Amount }
import ./encoding { Encoding }
import ./kind { Kind }
import ./offer { Candidate, Offer, Sharpness }
import ./page { Page, Reference }
import ./script
import ./stylesheet { Import }

pub data Name { kind: Kind, target: Target }

// What each script file names on the pages that have this base. Pages often share a large library.
pub type Cache = Map<(FilePath, Encoding, Base), List<Name>>

// Returns each once, including those in the scripts that are named.
pub fn on_page<E>(
  page: Page,
  banner: Banner,
  edit cache: Cache,
  read_file: fn(FilePath) -> List<u8> fails E,
) -> List<Name> {
  var names = Set<Name>(), scripts = scripts_of(page), done = 0
  while done < scripts.size {
    (target, read_as) = scripts.key_at(done)
    found: List<Name> = match target {
      :script(source) => names_in(source, [copy page.base], banner)
      :file(path) if banner.files.has(path) => cache.get_or_insert_by(
        (path, read_as, page.base),
        () => {
          names_in(read_as.decode(read_file(path)), [copy page.base, Base.of_file(path)], banner)
        },
      )
      else => []
    }

    names.extend(found)
    for name in found {
      if name.kind != :script { continue }

      // Nothing says whether it's loaded as a module.
      scripts.add((name.target, page.encoding))
      if page.encoding is not :unstated { scripts.add((name.target, encoding.utf8)) }
    }

    done += 1
  }

  names.into_list()
}

fn scripts_of(page: Page) -> Set<(Target, Encoding)> {
  var scripts = Set<(Target, Encoding)>()
  for reference in page.references {
    for each in reference.offers {
      for candidate in each.candidates {
        if reference.kind == :script or candidate.target is :script(_) {
          scripts.add((candidate.target, reference.encoding.or_else(page.encoding)))
        }
      }
    }
  }

  scripts
}

fn names_in(source: Str, bases: [Base], banner: Banner) -> List<Name> {
  script.strings_in(source).filter_map(string => resolve(string, bases, banner))
}

// A file comes before an address, so that listing the address can't take the file out of a load.
fn resolve(string: Str, bases: [Base], banner: Banner) -> Name? {
  // A string is never a broken reference, and reaches no file outside the folder.
  claim if result is some(name) { is_known(name.target, banner) }
  claim (result is not none) == any base in bases { is_known(base.resolve(string), banner) }

  targets = bases.map(base => base.resolve(string))
  for target in targets {
    if target is :file(path) and banner.files.has(path) {
      return Name { kind: kind.by_extension(address.extension(path)), target }
    }
  }

  for target in targets {
    if target is :outside(outside) and banner.weights.has(outside.address) {
      return Name { kind: kind.by_extension(outside.extension()), target }
    }
  }

  none
}

spec fn is_known(target: Target, banner: Banner) -> Bool {
  (target is :file(path) and banner.files.has(path))
    or (target is :outside(outside) and banner.weights.has(outside.address))
}

pub fn add_to(edit page: Page, names: [Name]) {
  var pictures: Pictures = Map()
  for name in names {
    target = name.target
    match (name.kind, target) {
      (:frame, :file(_)) => page.links.push(target)
      (:stylesheet, :file(_)) => page.named_styles.push([
        :imports(Import { target, condition: condition.always, encoding: page.encoding }),
      ])
      (:picture, :file(path)) => add_picture(edit pictures, target, path, none)
      (:picture, :outside(outside)) => {
        (path, query) = outside.address.cut('?')
        add_picture(edit pictures, target, path, query)
      }
      else => page.references.push(reference_to(name.kind, [Candidate { target }]))
    }
  }

  for _, candidates in pictures { page.references.push(reference_to(:picture, candidates)) }
}

// A picture's alternatives, by their path without a density, and their query.
type Pictures = Map<(Text, Text?), List<Candidate>>

fn add_picture(edit pictures: Pictures, take target: Target, path: Str, query: Str?) {
  (plain, sharpness) = cut_density(path) else (Text(path), Sharpness.density(Amount(1.0)))
  pictures.get_or_insert((plain, query), []).push(Candidate { target, sharpness })
}

// Reads a@2x.png as a.png at a density of 2.
fn cut_density(path: Str) -> (Text, Sharpness)? {
  (stem, some(extension)) = path.cut_last('.') else return none
  (plain, some(suffix)) = stem.cut_last('@') else return none
  if not suffix.bytes.all(c => c.is_digit() or c is '.' | 'x') { return none }
  ("{plain}.{extension}", :density(Amount(try condition.read_amount(suffix, "x"))))
}

fn reference_to(kind: Kind, take candidates: List<Candidate>) -> Reference {
  Reference { kind, offers: [Offer { condition: condition.always, candidates }], is_named: true }
}

// A page's tags and styles decide which screens load the pictures that they refer to. Such a
// picture keeps its place among the named alternatives, so a screen that takes it gets no other.
pub fn leave_to_page(edit page: Page, own: [Mention]) {
  targets = Set.of(own.map(mention => mention.target))
  pictures = Set.of(own.filter(mention => mention.kind == :picture).map(mention => mention.target))
  for edit reference in page.references {
    if not reference.is_named { continue }
    for edit candidate in reference.offers[0].candidates {
      if (reference.kind == :picture and targets.has(candidate.target))
          or (reference.kind == :other and pictures.has(candidate.target)) {
        candidate.target = :nothing
      }
    }
  }
}
