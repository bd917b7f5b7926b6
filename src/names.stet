// Finds the files and the listed addresses that a page's scripts name.
import extra/mime
import ./address { Base, FilePath, Target }
import ./banner { Banner }
import ./kind { Kind }
import ./offer { Offer }
import ./page { Page, Reference }
import ./script

pub data Name { kind: Kind, target: Target }

// What each script file names on the pages that have this base. Pages often share a large library.
pub type Cache = Map<(FilePath, Base), List<Name>>

// Returns each once, including those in the scripts that are named.
pub fn on_page<E>(
  page: Page,
  banner: Banner,
  edit cache: Cache,
  read_file: fn(FilePath) -> List<u8> fails E,
) -> List<Name> {
  from_page: List<Base> = [page.base]
  var names = Set<Name>(), scripts = scripts_of(page), done = 0
  while done < scripts.size {
    found: List<Name> = match scripts.key_at(done) {
      :script(source) => names_in(source, from_page, banner)
      :file(path) if banner.files.has(path) => cache.get_or_insert_by((path, page.base), () => {
        source = mime.decode_web_page_lossy(read_file(path), "text/javascript")
        names_in(source, from_page + [Base.of_file(path)], banner)
      })
      else => []
    }

    names.extend(found)
    scripts.extend(found.filter(name => name.kind == :script).map(name => name.target))
    done += 1
  }

  names.into_list()
}

fn scripts_of(page: Page) -> Set<Target> {
  var scripts = Set<Target>()
  for reference in page.references {
    for each in reference.offers {
      for candidate in each.candidates {
        if reference.kind == :script or candidate.target is :script(_) {
          scripts.add(candidate.target)
        }
      }
    }
  }

  scripts
}

fn names_in(source: Str, bases: [Base], banner: Banner) -> List<Name> {
  script.strings_in(source).filter_map(string => resolve(string, bases, banner))
}

// A file comes before an address, so that listing the address can't take the file out of a load.
fn resolve(string: Str, bases: [Base], banner: Banner) -> Name? {
  // A string is never a broken reference, and reaches no file outside the folder.
  claim if result is some(name) { is_known(name.target, banner) }
  claim (result is not none) == any base in bases { is_known(base.resolve(string), banner) }

  targets = bases.map(base => base.resolve(string))
  for target in targets {
    if target is :file(path) and banner.files.has(path) {
      return Name { kind: kind.by_extension(address.extension(path)), target }
    }
  }

  for target in targets {
    if target is :outside(outside) and banner.weights.has(outside.address) {
      return Name { kind: kind.by_extension(outside.extension()), target }
    }
  }

  none
}

spec fn is_known(target: Target, banner: Banner) -> Bool {
  (target is :file(path) and banner.files.has(path))
    or (target is :outside(outside) and banner.weights.has(outside.address))
}

pub fn add_to(edit page: Page, names: [Name]) {
  for name in names {
    match (name.kind, name.target) {
      (:frame, :file(_)) => page.links.push(name.target)
      else => page.references.push(Reference {
        kind: name.kind,
        offers: [Offer.only(name.target)],
        is_named: true,
      })
    }
  }
}
