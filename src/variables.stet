// Finds the pictures in CSS variables. A browser resolves their addresses where they're used, which
// may be in another folder than where they're set.
import ./address { Base, FilePath, Target }
import ./banner { Banner, Files }
import ./offer { Offer }
import ./stylesheet { Effect, Rule, Variable }

// Where each variable is used, by the file that sets it and its name.
type Users = Map<(FilePath, Text), Set<Base>>

pub fn resolve_where_used(edit banner: Banner) {
  var users: Users = Map()
  for path, pages in banner.pages {
    for each_page in pages {
      add_users(banner.styles_of(path, each_page.cascades()), edit users)
    }
  }

  for path, edit rules in banner.sheets { resolve_in(edit rules, path, users, banner.files) }
  for path, edit pages in banner.pages {
    for edit each_page in pages {
      resolve_in(edit each_page.styles, path, users, banner.files)
      for edit rules in each_page.shadow_styles {
        resolve_in(edit rules, path, users, banner.files)
      }
    }
  }
}

fn add_users(styles: [(FilePath, [Rule])], edit users: Users) {
  var effects = Map<Text, Set<Effect>>(), set_in = Set<(FilePath, Text)>()
  for (path, rules) in styles {
    for rule in rules {
      if rule is :uses(variable) {
        effects.get_or_insert(variable.name, Set()).add(variable.effect)
      }

      if rule is :declares(declaration) and declaration.variable is some(variable) {
        set_in.add((path, variable.name))
      }
    }
  }

  for (path, name) in set_in {
    var holders = Set.of([name]), done = 0
    while done < holders.size {
      if effects.get(holders.key_at(done)) is some(found) {
        for effect in found {
          match effect {
            :resolved_from(base) => users.get_or_insert((path, name), Set()).add(base)
            :passed_to(other) => holders.add(other)
          }
        }
      }

      done += 1
    }
  }
}

fn resolve_in(edit rules: [Rule], path: FilePath, users: Users, files: Files) {
  for edit rule in rules {
    if edit rule is :declares(declaration)
        and declaration.variable is some(variable)
        and users.get((path, variable.name)) is some(bases) {
      declaration.layers = layers_for(variable, bases.keys(), files)
    }
  }
}

// Each user loads the picture from its own folder. Where that doesn't have it, another user's file
// stands in, which is charged anyway.
fn layers_for(variable: Variable, users: [Base], files: Files) -> List<List<Offer>> {
  layers = users.flat_map(user => stylesheet.read_layers(variable.value, written => {
    find_from([user], written, files)
      else find_from(users, written, files)
      else variable.base.resolve(written)
  }))

  Set.of(layers).into_list()
}

fn find_from(bases: [Base], written: Str, files: Files) -> Target? {
  for base in bases {
    if base.resolve(written) is :file(path) and files.has(path) { return :file(path) }
  }

  none
}
