// Which CSS variable feeds which.
//
// The rest of the work on variables is done in this order. Once a banner has been read,
// variable_folders.stet finds their pictures' files, and variable_pruning.stet drops those that
// have nothing to do with pictures. Then, for each page on each screen, variable_sharing.stet says
// which of them other styles may set or use, and filling.stet puts their values where they're used,
// as substitution.stet works them out.
import graph
import ./stylesheet { Declaration, Rule }

// The variables that each one's values use.
pub type Sources { by_name: Map<Text, List<Text>> }

pub fn Sources.of(declarations: [read Declaration]) -> Sources {
  var by_name = Map<Text, List<Text>>()
  for each in declarations {
    if each.variable is some(variable) {
      by_name.get_or_insert(variable.name, []).extend(each.names_used())
    }
  }

  Sources { by_name }
}

// Returns these variables, and all those that their values may come from.
pub fn Sources.behind(self, names: [Text]) -> Set<Text> {
  graph.reachable(names, name => copy @by_name.get(name) else [])
}

// Returns the declarations that set or use a variable.
pub fn declarations_in(styles: [[Rule]]) -> List<read Declaration> {
  var found = List<read Declaration>()
  for rules in styles {
    for rule in rules {
      if rule is :declares(declaration) and declaration.has_variables() { found.push(declaration) }
    }
  }

  found
}
