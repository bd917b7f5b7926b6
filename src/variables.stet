// Which CSS variable feeds which.
//
// The rest of the work on variables is done in this order. Once a banner has been read,
// variable_folders.stet finds their pictures' files, and variable_pruning.stet drops those that
// have nothing to do with pictures. Then, for each page on each screen, variable_sharing.stet says
// which of them other styles may set or use, and filling.stet puts their values where they're used,
// as substitution.stet works them out.
import graph
import ./declaration { Declaration }
import ./stylesheet { Rule, Use }

// In `--b: var(--a)`, --a is an input of --b, and --b is an output of --a.
pub type Flow { inputs: Map<Text, List<Text>>, outputs: Map<Text, List<Text>> }

pub fn Flow.new() -> Flow { Flow { inputs: Map(), outputs: Map() } }

pub fn Flow.of(styles: [[Rule]]) -> Flow {
  var flow = Flow()
  for rules in styles {
    for rule in rules {
      if rule is :uses(used) { flow.add(used) }
    }
  }

  flow
}

pub fn Flow.add(edit self, used: Use) {
  :passed_to(output) = used.effect else return
  @inputs.get_or_insert(output, []).push(used.name)
  @outputs.get_or_insert(used.name, []).push(output)
}

// Returns these variables, and all those that their values may come from.
pub fn Flow.upstream_of(self, names: [Text]) -> Set<Text> {
  graph.reachable(names, name => copy @inputs.get(name) else [])
}

// Returns these variables, and all those that they may be passed on to, nearest first.
pub fn Flow.downstream_of(self, names: [Text]) -> Set<Text> {
  graph.reachable(names, name => copy @outputs.get(name) else [])
}

// Returns the declarations that set or use a variable.
pub fn declarations_in(styles: [[Rule]]) -> List<read Declaration> {
  var found = List<read Declaration>()
  for rules in styles {
    for rule in rules {
      if rule is :declares(declaration) and declaration.has_variables() { found.push(declaration) }
    }
  }

  found
}
