// Finds the pictures in CSS variables. A browser resolves their addresses where they're used, which
// may be in another folder than where they're set.
import graph
import ./address { Base, FilePath, Target }
import ./banner { Banner, Files }
import ./css_value
import ./offer { Offer }
import ./page { Page }
import ./stylesheet { Declaration, Effect, Rule, Variable }

// The file that sets a variable, and its name.
type VariableId = (FilePath, Text)

// Where a variable is used. If it's set without any script's names, the uses that are only reached
// through those are `added`, and can't take a picture away.
data Users { first: List<Base>, added: List<Base> }

pub fn resolve_where_used(edit banner: Banner) { resolve_for(edit banner, users_in(banner)) }

// Takes back the pictures that were added by what scripts name.
pub fn resolve_without_names(edit banner: Banner) {
  var users = users_in(banner)
  for _, edit each in users { each.added.clear() }
  resolve_for(edit banner, users)
}

fn resolve_for(edit banner: Banner, users: Map<VariableId, Users>) {
  for id, edit rules in banner.sheets { resolve_in(edit rules, id.path, users, banner.files) }
  for path, edit pages in banner.pages {
    for edit each_page in pages {
      resolve_in(edit each_page.styles, path, users, banner.files)
      for edit rules in each_page.shadow_styles {
        resolve_in(edit rules, path, users, banner.files)
      }
    }
  }
}

fn users_in(banner: Banner) -> Map<VariableId, Users> {
  var direct = Map<VariableId, Set<Base>>(), all = Map<VariableId, Set<Base>>()
  for path, pages in banner.pages {
    for each_page in pages {
      add_users(banner.styles_of(path, each_page.cascades()), edit all)
      if banner.direct_pages.has(path) {
        add_users(banner.styles_of(path, each_page.own_cascades()), edit direct)
      }
    }
  }

  var users = Map<VariableId, Users>()
  for id, bases in all {
    if bases.is_empty() { continue }
    first = direct.get(id) else bases
    users[id] = Users { first: first.keys(), added: bases.difference(first).keys() }
  }

  users
}

fn add_users(styles: [(FilePath, [Rule])], edit users: Map<VariableId, Set<Base>>) {
  var effects = Map<Text, Set<Effect>>(), set_in = Set<VariableId>()
  for (path, rules) in styles {
    for rule in rules {
      if rule is :uses(variable) {
        effects.get_or_insert(variable.name, Set()).add(variable.effect)
      }

      if rule is :declares(declaration) and declaration.variable is some(variable) {
        set_in.add((path, variable.name))
      }
    }
  }

  for (path, name) in set_in {
    edit bases = users.get_or_insert((path, name), Set())
    var holders = Set.of([name]), done = 0
    while done < holders.size {
      if effects.get(holders.key_at(done)) is some(found) {
        for effect in found {
          match effect {
            :resolved_from(base) => bases.add(base)
            :passed_to(other) => holders.add(other)
          }
        }
      }

      done += 1
    }
  }
}

fn resolve_in(edit rules: [Rule], path: FilePath, users: Map<VariableId, Users>, files: Files) {
  for edit rule in rules {
    if edit rule is :declares(declaration)
        and declaration.variable is some(variable)
        and users.get((path, variable.name)) is some(found) {
      declaration.layers = layers_for(variable, found, files)
    }
  }
}

// Each user loads the picture from its own folder.
fn layers_for(variable: Variable, users: Users, files: Files) -> List<List<Offer>> {
  var layers = if users.first.is_empty() {
    layers_from([], variable, users, files)
  } else {
    Set.of(users.first.flat_map(user => layers_from([user], variable, users, files))).into_list()
  }

  for layer in users.added.flat_map(user => layers_from([user], variable, users, files)) {
    layers.push_unique(layer)
  }

  layers
}

// Where the folder doesn't have a picture, another user's file stands in, which is charged anyway.
fn layers_from(
  folder: [Base],
  variable: Variable,
  users: Users,
  files: Files,
) -> List<List<Offer>> {
  stylesheet.read_layers(variable.value, written => {
    own = variable.base.resolve(written)
    is_loaded = own is :outside(_) or (own is :file(path) and files.has(path))
    find_from(folder, written, files)
      else find_from(users.first, written, files)
      else if is_loaded { own } else { find_from(users.added, written, files) else own }
  })
}

fn find_from(bases: [Base], written: Str, files: Files) -> Target? {
  for base in bases {
    if base.resolve(written) is :file(path) and files.has(path) { return :file(path) }
  }

  none
}

// Most variables hold colors and lengths, and needn't be worked out for each screen.
pub fn drop_those_without_pictures(edit banner: Banner) {
  kept = picture_variables(banner)
  for _, edit rules in banner.sheets { drop_others(edit rules, kept) }
  for _, edit pages in banner.pages {
    for edit each_page in pages {
      drop_others(edit each_page.styles, kept)
      for edit rules in each_page.shadow_styles { drop_others(edit rules, kept) }
    }
  }
}

// The variables that may hold a picture, those that may hold `none`, and all that go into a value
// along with either.
data PictureVariables { pictures: Set<Text>, blanks: Set<Text>, involved: Set<Text> = Set() }

fn picture_variables(banner: Banner) -> PictureVariables {
  declarations = declarations_in(banner.rules_by_file())
  var passed_to = Map<Text, List<Text>>(), pictures = List<Text>(), blanks = List<Text>()
  for each in declarations {
    variable = each.variable else continue
    if not each.layers.is_empty() { pictures.push(variable.name) }
    if stylesheet.has_keyword(variable.value, "none") { blanks.push(variable.name) }
    for name in each.names_used() { passed_to.get_or_insert(name, []).push(variable.name) }
  }

  found = PictureVariables {
    pictures: graph.reachable(pictures, name => copy passed_to.get(name) else []),
    blanks: graph.reachable(blanks, name => copy passed_to.get(name) else []),
  }

  used = declarations.filter(each => found.affect(each)).flat_map(each => each.names_used())
  PictureVariables { ..found, involved: Sources.of(declarations).behind(pictures + used) }
}

// Whether a declaration that uses variables may show a picture, or replace one.
fn PictureVariables.affect(self, user: Declaration) -> Bool {
  formula = user.formula else return false
  may_be_blank =
    stylesheet.has_keyword(formula.value, "none") or formula.names.any(name => @blanks.has(name))
  not user.layers.is_empty()
    or user.reverts_layer
    or formula.names.any(name => @pictures.has(name))
    or (may_be_blank
      and user.variable is none
      and css_value.is_surely_valid(user.property, [:word("none")]))
}

// The variables that each one's values use.
pub type Sources { by_name: Map<Text, List<Text>> }

pub fn Sources.of(declarations: [read Declaration]) -> Sources {
  var by_name = Map<Text, List<Text>>()
  for each in declarations {
    if each.variable is some(variable) {
      by_name.get_or_insert(variable.name, []).extend(each.names_used())
    }
  }

  Sources { by_name }
}

// Returns these variables, and all those that their values may come from.
pub fn Sources.behind(self, names: [Text]) -> Set<Text> {
  graph.reachable(names, name => copy @by_name.get(name) else [])
}

fn declarations_in(styles: [(FilePath, [Rule])]) -> List<read Declaration> {
  var found = List<read Declaration>()
  for (_, rules) in styles {
    for rule in rules {
      if rule is :declares(declaration) and declaration.has_variables() { found.push(declaration) }
    }
  }

  found
}

fn drop_others(edit rules: List<Rule>, kept: PictureVariables) {
  rules.retain(rule => {
    :declares(declaration) = rule else return true
    if declaration.variable is some(variable) { return kept.involved.has(variable.name) }
    declaration.formula is none or kept.affect(declaration)
  })
}

// What other styles may do with the variables of one cascade.
pub data Sharing {
  unsure: Set<Text> = Set(),  // they may set these
  kept: Set<Text> = Set(),    // they may use these, whose pictures are charged where they're set
  is_open: Bool = false,      // they may set or use any
}

pub data Sharings { own: Sharing, shadow: Sharing = Sharing { is_open: true }, named: Sharing }

pub fn sharing_on(banner: Banner, page: Page) -> Sharings {
  // What a <use> shows of an XML file inherits from the page that has the <use>.
  is_open = page.is_xml or page.references.any(each => {
    each.is_document and each.kind == :picture and offer.all_targets(each.offers) != [:nothing]
  })

  var own = Sharing { is_open }, seen = Set<Text>(), repeated = Set<Text>()
  cascades = page.cascades()
  if cascades.size == 1 { return Sharings { own, named: own } }
  for at, rules in cascades {
    declarations = declarations_in(banner.styles_of(banner.entry, [rules]))
    used = declarations.flat_map(each => each.names_used())
    set: List<Text> = declarations.filter_map(each => each.variable?.name)
    for name in Set.of(used + set) {
      if not seen.add(name) { repeated.add(name) }
    }

    if at > 0 { own.kept.extend(used) }

    // A named sheet only adds its pictures, so it mustn't change how the page's own are filled in.
    if 1 <= at <= page.shadow_styles.size { own.unsure.extend(set) }
  }

  Sharings { own, named: Sharing { unsure: repeated, kept: repeated, is_open } }
}
