// Finds the files of the pictures in CSS variables. A browser resolves their addresses where
// they're used, which may be in another folder than where they're set.
import ./address { Base, FilePath, Target }
import ./banner { Banner, Files }
import ./css_offers
import ./declaration { Variable }
import ./offer { Offer }
import ./stylesheet { Rule, Use }
import ./variables { Flow }

// The file that sets a variable, and its name.
type VariableId = (FilePath, Text)

// Where a variable is used. If it's set without any script's names, the uses that are only reached
// through those are `added`, and can't take a picture away.
data Users { first: List<Base>, added: List<Base> }

pub fn resolve_where_used(edit banner: Banner) { resolve_for(edit banner, users_in(banner)) }

// For a baseline, takes back the pictures that were added by what scripts name.
pub fn resolve_without_names(edit banner: Banner) {
  var users = users_in(banner)
  for _, edit each in users { each.added.clear() }
  resolve_for(edit banner, users)
}

fn resolve_for(edit banner: Banner, users: Map<VariableId, Users>) {
  for id, edit rules in banner.sheets { resolve_in(edit rules, id.path, users, banner.files) }
  for path, edit pages in banner.pages {
    for edit page in pages {
      page.edit_own_cascades((edit rules) => resolve_in(edit rules, path, users, banner.files))
    }
  }
}

fn users_in(banner: Banner) -> Map<VariableId, Users> {
  var direct = Map<VariableId, Set<Base>>(), all = Map<VariableId, Set<Base>>()
  for path, pages in banner.pages {
    for each_page in pages {
      add_users(banner.styles_of(path, each_page.cascades()), edit all)
      if banner.direct_pages.has(path) {
        add_users(banner.styles_of(path, each_page.own_cascades()), edit direct)
      }
    }
  }

  var users = Map<VariableId, Users>()
  for id, bases in all {
    if bases.is_empty() { continue }
    first = direct.get(id) else bases
    users[id] = Users { first: first.keys(), added: bases.difference(first).keys() }
  }

  users
}

fn add_users(styles: [(FilePath, [Rule])], edit users: Map<VariableId, Set<Base>>) {
  var flow = Flow(), used_from = Map<Text, Set<Base>>(), set_in = Set<VariableId>()
  for (path, rules) in styles {
    for rule in rules {
      if rule is :uses(used) {
        flow.add(used)
        if used.effect is :resolved_from(base) {
          used_from.get_or_insert(used.name, Set()).add(base)
        }
      }

      if rule.defined_variable() is some(name) { set_in.add((path, name)) }
    }
  }

  for (path, name) in set_in {
    edit bases = users.get_or_insert((path, name), Set())
    for holder in flow.downstream_of([name]) {
      if used_from.get(holder) is some(found) { bases.add_all(found) }
    }
  }
}

fn resolve_in(edit rules: [Rule], path: FilePath, users: Map<VariableId, Users>, files: Files) {
  for edit rule in rules {
    if edit rule is :declares(declaration)
        and declaration.variable is some(variable)
        and users.get((path, variable.name)) is some(found) {
      declaration.layers = layers_for(variable, found, files)
    }
  }
}

// Each user loads the picture from its own folder.
fn layers_for(variable: Variable, users: Users, files: Files) -> List<List<Offer>> {
  var layers = if users.first.is_empty() {
    layers_from([], variable, users, files)
  } else {
    Set.of(users.first.flat_map(user => layers_from([user], variable, users, files))).into_list()
  }

  for layer in users.added.flat_map(user => layers_from([user], variable, users, files)) {
    layers.push_unique(layer)
  }

  layers
}

// Where the folder doesn't have a picture, another user's file stands in, which is charged anyway.
fn layers_from(
  folder: [Base],
  variable: Variable,
  users: Users,
  files: Files,
) -> List<List<Offer>> {
  css_offers.read_layers(variable.value, written => {
    own = variable.base.resolve(written)
    is_loaded = own is :outside(_) or (own is :file(path) and files.has(path))
    find_from(folder, written, files)
      else find_from(users.first, written, files)
      else if is_loaded { own } else { find_from(users.added, written, files) else own }
  })
}

fn find_from(bases: [Base], written: Str, files: Files) -> Target? {
  for base in bases {
    if base.resolve(written) is :file(path) and files.has(path) { return :file(path) }
  }

  none
}

// It's only a guess where a variable's picture is, unless it's used in the folder that it's set in.
// Returns the files that have any other use of one.
pub fn files_with_guesses(banner: Banner) -> Set<FilePath> {
  var set_at = Map<Text, Set<Base>>(), uses = Set<(FilePath, Use)>()
  for (path, rules) in banner.rules_by_file() {
    for rule in rules {
      if rule is :uses(used) { uses.add((path, used)) }
      if rule is :declares(declaration)
          and declaration.variable is some(variable)
          and declaration.targets().any(target => target is not :embedded | :nothing) {
        set_at.get_or_insert(variable.name, Set()).add(variable.base)
      }
    }
  }

  var paths = Set<FilePath>()
  for (path, used) in uses {
    bases = set_at.get(used.name) else continue
    if bases.any(base => used.effect != :resolved_from(base)) { paths.add(path) }
  }

  paths
}
