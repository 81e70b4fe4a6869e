// A tree of "and" and "or" groups, with no negation.

import ./joiner { Joiner }

pub trait Test: Owned + Copy {
  type Input
  spec is_true_of(self, input: Self.Input) -> Bool
}

pub type Tree<Leaf: Test> = leaf(Leaf) | group(Joiner, List<Tree<Leaf>>)

pub spec fn Tree.holds(self, input: Leaf.Input) -> Bool {
  match self {
    :leaf(leaf) => leaf.is_true_of(input)
    :group(:all_of, parts) => parts.all(part => part.holds(input))
    :group(:any_of, parts) => parts.any(part => part.holds(input))
  }
}

pub spec fn group_holds<Leaf: Test>(
  joiner: Joiner,
  parts: [Tree<Leaf>],
  input: Leaf.Input,
) -> Bool {
  match joiner {
    :all_of => parts.all(part => part.holds(input))
    :any_of => parts.any(part => part.holds(input))
  }
}

// Whether the tree has this answer, and so does each of its parts, at every level.
pub spec fn Tree.is_unanimous(self, input: Leaf.Input, answer: Bool) -> Bool {
  @holds(input) == answer and match self {
    :leaf(_) => true
    :group(_, parts) => parts.all(part => part.is_unanimous(input, answer))
  }
}

pub spec fn are_unanimous<Leaf: Test>(
  trees: [Tree<Leaf>],
  input: Leaf.Input,
  answer: Bool,
) -> Bool {
  trees.all(tree => tree.is_unanimous(input, answer))
}

// An empty group is the tree that always gives one answer.
pub fn Tree.constant(answer: Bool) -> Tree<Leaf> {
  :group(if answer { :all_of } else { :any_of }, [])
}

pub fn Tree.is_constant(self, answer: Bool) -> Bool {
  self is :group(joiner, parts) and parts.is_empty() and joiner.neutral() == answer
}

// Replaces each group that has this joiner with its own parts.
pub fn flattened<Leaf: Test>(joiner: Joiner, take trees: List<Tree<Leaf>>) -> List<Tree<Leaf>> {
  claim every input: Leaf.Input {
    group_holds(joiner, result, input) == group_holds(joiner, old trees, input)
  }

  claim every input: Leaf.Input, answer: Bool {
    if are_unanimous(old trees, input, answer) { are_unanimous(result, input, answer) }
  }

  var flat = List<Tree<Leaf>>()
  for tree in take trees {
    match take tree {
      :group(inner, parts) if inner == joiner => flat.append(parts)
      other => flat.push(other)
    }
  }

  flat
}

// Makes a group, without needless nesting or a constant among its parts.
pub fn Tree.joined(joiner: Joiner, take trees: List<Tree<Leaf>>) -> Tree<Leaf> {
  claim every input: Leaf.Input { result.holds(input) == group_holds(joiner, old trees, input) }
  claim every input: Leaf.Input {
    if are_unanimous(old trees, input, result.holds(input)) {
      result.is_unanimous(input, result.holds(input))
    }
  }

  var parts = flattened(joiner, trees)
  settled = not joiner.neutral()
  if parts.any(part => part.is_constant(settled)) { return Tree.constant(settled) }
  if parts.size == 1 { parts.remove(0) } else { :group(joiner, parts) }
}
