// A page's own styles, each shadow tree's and each named sheet's are separate cascades, but an
// element inherits variables from all of them. This finds the variables that they may share.
import ./banner { Banner }
import ./offer
import ./page { Page }
import ./stylesheet { Rule }
import ./variables

// What other styles may do with the variables of one cascade.
pub data Sharing {
  unsure: Set<Text> = Set(),  // they may set these
  kept: Set<Text> = Set(),    // they may use these, whose pictures are charged where they're set
  is_open: Bool = false,      // they may set or use any
}

pub data Sharings { own: Sharing, shadow: Sharing = Sharing { is_open: true }, named: Sharing }

pub fn on_page(banner: Banner, page: Page) -> Sharings {
  // What a <use> shows of an XML file inherits from the page that has the <use>.
  is_open = page.is_xml or page.references.any(each => {
    each.is_document and each.kind == :picture and offer.all_targets(each.offers) != [:nothing]
  })

  var own = Sharing { is_open }
  if page.shadow_styles.is_empty() and page.named_styles.is_empty() {
    return Sharings { own, named: own }
  }

  var cascades: List<Names> = [names_in(page.styles, banner)]
  for rules in page.shadow_styles {
    shadow = names_in(rules, banner)
    own.kept.extend(shadow.used)
    own.unsure.extend(shadow.set)
    cascades.push(shadow)
  }

  // A named sheet only adds its pictures, so it mustn't change how the page's own are filled in.
  for rules in page.named_styles {
    named = names_in(rules, banner)
    own.kept.extend(named.used)
    cascades.push(named)
  }

  repeated = in_several(cascades)
  Sharings { own, named: Sharing { unsure: repeated, kept: repeated, is_open } }
}

// The variables that one cascade sets, and those that it uses.
data Names { set: List<Text>, used: List<Text> }

fn names_in(cascade: [Rule], banner: Banner) -> Names {
  imported = banner.sheets_behind([cascade]).map(id => banner.sheets[id][..])
  styles = [cascade] + imported
  Names {
    set: styles.flat_map(rules => rules.filter_map(rule => Text(try rule.defined_variable()))),
    used: variables.declarations_in(styles).flat_map(each => each.names_used()),
  }
}

fn in_several(cascades: [Names]) -> Set<Text> {
  var seen = Set<Text>(), repeated = Set<Text>()
  for each in cascades {
    for name in Set.of(each.used + each.set) {
      if not seen.add(name) { repeated.add(name) }
    }
  }

  repeated
}
