// Finds which of many nodes lack one of a few ancestors. A climb has a mark for each node that it
// starts from, and passes them up. This has one for each ancestor, and passes them down.

import ./dag { Dag, Id, max_nodes }
import ./marks { Marks }

// The most that `marks.all_before` can name.
const marks_per_pass = 63

// Drops the nodes that lie below all of the ancestors.
internal fn any_of(dag: Dag, ancestors: [Id], nodes: [Id]) -> List<Id> {
  proved require dag.has_all(ancestors) and dag.has_all(nodes)
  claim every node in result { nodes.has(node) }
  claim every node in nodes { result.has(node) or dag.reaches_all(node, ancestors) }

  least_depth = ancestors.map(ancestor => dag.depths[ancestor]).min() else return []
  region = ancestors_up_to(dag, nodes, least_depth)
  var lacking = Set<Id>(), done = 0
  while done < ancestors.size {
    invariant every node in nodes {
      lacking.has(node) or dag.reaches_all(node, ancestors[..done])
    }

    wanted = ancestors[done..].first_items(marks_per_pass)
    held = pass_down(dag, wanted, region)
    all_wanted = marks.all_before(wanted.size)
    lacking.extend(nodes.filter(node => not marks.has_all(held.get(node) else 0, all_wanted)))
    prove every node in nodes { lacking.has(node) or dag.reaches_all(node, wanted) }
    done += wanted.size
  }

  lacking.keys()
}

// The nodes and those of their ancestors that are at least this deep, with parents first.
fn ancestors_up_to(dag: Dag, nodes: [Id], least_depth: Size) -> List<Id> {
  proved require dag.has_all(nodes)
  claim dag.has_all(result)

  var found = Set.of(nodes), done = 0
  while done < found.size {
    decreases max_nodes - done

    for parent in dag.links.parents[found.key_at(done)] {
      if dag.depths[parent] >= least_depth { found.add(parent) }
    }

    done += 1
  }

  var region = found.keys()
  region.sort_by_int(node => dag.depths[node])
  region
}

// Gives each node of the region a mark for each of the wanted ancestors that it has.
fn pass_down(dag: Dag, wanted: [Id], region: [Id]) -> Map<Id, Marks> {
  require wanted.size <= marks_per_pass
  proved require dag.has_all(wanted) and dag.has_all(region)
  claim every node: Id { are_earned(dag, wanted, node, result.get(node) else 0) }

  var held = Map<Id, Marks>()
  for mark, ancestor in wanted { held[ancestor] = marks.only(mark) }

  for node in region {
    invariant every other: Id { are_earned(dag, wanted, other, held.get(other) else 0) }

    var gathered = held.get(node) else 0
    for parent in dag.links.parents[node] {
      invariant are_earned(dag, wanted, node, gathered)

      gathered |= held.get(parent) else 0
    }

    held[node] = gathered
  }

  held
}

// The node only has the marks of its own ancestors.
spec fn are_earned(dag: Dag, wanted: [Id], node: Id, held: Marks) -> Bool {
  every mark in 0..wanted.size {
    if has_bit(held, mark) { dag.reaches(node, wanted[mark]) }
  }
}
