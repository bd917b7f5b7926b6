// Drops the CSS variables that have nothing to do with pictures. Most hold colors and lengths, and
// needn't be worked out for each screen.
import graph
import ./banner { Banner }
import ./css_value
import ./stylesheet { Declaration, Rule }
import ./variables { Sources }

pub fn drop_those_without_pictures(edit banner: Banner) {
  kept = picture_variables(banner)
  for _, edit rules in banner.sheets { drop_others(edit rules, kept) }
  for _, edit pages in banner.pages {
    for edit page in pages {
      page.edit_own_cascades((edit rules) => drop_others(edit rules, kept))
    }
  }
}

// The variables that may hold a picture, those that may hold `none`, and all that go into a value
// along with either.
data PictureVariables { pictures: Set<Text>, blanks: Set<Text>, involved: Set<Text> = Set() }

fn picture_variables(banner: Banner) -> PictureVariables {
  declarations = variables.declarations_in(banner.rules_by_file().map(((_, rules)) => rules))
  var passed_to = Map<Text, List<Text>>(), pictures = List<Text>(), blanks = List<Text>()
  for each in declarations {
    variable = each.variable else continue
    if not each.layers.is_empty() { pictures.push(variable.name) }
    if stylesheet.has_keyword(variable.value, "none") { blanks.push(variable.name) }
    for name in each.names_used() { passed_to.get_or_insert(name, []).push(variable.name) }
  }

  found = PictureVariables {
    pictures: graph.reachable(pictures, name => copy passed_to.get(name) else []),
    blanks: graph.reachable(blanks, name => copy passed_to.get(name) else []),
  }

  used = declarations.filter(each => found.affect(each)).flat_map(each => each.names_used())
  PictureVariables { ..found, involved: Sources.of(declarations).behind(pictures + used) }
}

// Whether a declaration that uses variables may show a picture, or replace one.
fn PictureVariables.affect(self, user: Declaration) -> Bool {
  formula = user.formula else return false
  may_be_blank =
    stylesheet.has_keyword(formula.value, "none") or formula.names.any(name => @blanks.has(name))
  not user.layers.is_empty()
    or user.reverts_layer
    or formula.names.any(name => @pictures.has(name))
    or (may_be_blank
      and user.variable is none
      and css_value.is_surely_valid(user.property, [:word("none")]))
}

fn drop_others(edit rules: List<Rule>, kept: PictureVariables) {
  rules.retain(rule => {
    :declares(declaration) = rule else return true
    if declaration.variable is some(variable) { return kept.involved.has(variable.name) }
    declaration.formula is none or kept.affect(declaration)
  })
}
