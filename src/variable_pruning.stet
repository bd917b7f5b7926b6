// Drops the CSS variables that have nothing to do with pictures. Most hold colors and lengths, and
// needn't be worked out for each screen.
import ./banner { Banner }
import ./css_syntax
import ./css_value
import ./declaration { Declaration }
import ./stylesheet { Rule }
import ./variables { Flow }

pub fn drop_those_without_pictures(edit banner: Banner) {
  kept = picture_variables(banner)
  for _, edit rules in banner.sheets { drop_others(edit rules, kept) }
  for _, edit pages in banner.pages {
    for edit page in pages {
      page.edit_own_cascades((edit rules) => drop_others(edit rules, kept))
    }
  }
}

// The variables that may hold a picture, those that may hold `none`, and all that go into a value
// along with either.
data PictureVariables { pictures: Set<Text>, blanks: Set<Text>, involved: Set<Text> = Set() }

fn picture_variables(banner: Banner) -> PictureVariables {
  styles = banner.rules_by_file().map(((_, rules)) => rules)
  (declarations, flow) = (variables.declarations_in(styles), Flow.of(styles))
  var pictures = List<Text>(), blanks = List<Text>()
  for each in declarations {
    variable = each.variable else continue
    if not each.layers.is_empty() { pictures.push(variable.name) }
    if css_syntax.has_keyword(variable.value, "none") { blanks.push(variable.name) }
  }

  found = PictureVariables {
    pictures: flow.downstream_of(pictures),
    blanks: flow.downstream_of(blanks),
  }

  used = declarations.flat_map(each => if found.affect(each) { each.names_used() } else { [] })
  PictureVariables { ..found, involved: flow.upstream_of(pictures + used) }
}

// Whether a declaration that uses variables may show a picture, or replace one.
fn PictureVariables.affect(self, user: Declaration) -> Bool {
  formula = user.formula else return false
  names = formula.names()
  may_be_blank =
    css_syntax.has_keyword(formula.value, "none") or names.any(name => @blanks.has(name))
  not user.layers.is_empty()
    or user.reverts_layer
    or names.any(name => @pictures.has(name))
    or (may_be_blank
      and user.variable is none
      and css_value.is_surely_valid(user.property, [:word("none")]))
}

fn PictureVariables.need(self, rule: Rule) -> Bool {
  match rule {
    :declares(declaration) => if declaration.variable is some(variable) {
      @involved.has(variable.name)
    } else {
      declaration.formula is none or @affect(declaration)
    }
    :uses(used) =>
      @pictures.has(used.name) or (used.effect is :passed_to(output) and @involved.has(output))
    :registers(name, _) => @involved.has(name)
    :imports(_) | :rolls_back => true
  }
}

fn drop_others(edit rules: List<Rule>, kept: PictureVariables) {
  rules.retain(rule => kept.need(rule))
}
