// The letters that mathematicians use for each sort of variable. They apply where no entry of a
// letters file matches the sort.
import ./term { Term }

// Returns the names to try for a variable of this sort, with the most usual first.
pub fn for_sort(sort: Term) -> List<Text> {
  claim not result.is_empty()

  match sort {
    :constant(name) => for_named_sort(name)
    :infix(:apply, head, _) => for_sort(head)
    :infix(:implies, _, outcome) => if ends_in_prop(outcome) {
      ["P", "Q", "R"]
    } else {
      ["f", "g", "h"]
    }
    else => ["x", "y", "z"]
  }
}

fn ends_in_prop(sort: Term) -> Bool {
  match sort {
    :infix(:implies, _, outcome) => ends_in_prop(outcome)
    else => sort is :constant("Prop")
  }
}

fn for_named_sort(name: Str) -> List<Text> {
  match name {
    "Nat" => ["n", "m", "k"]
    "Int" => ["i", "j", "k"]
    "Rat" => ["q", "r", "s"]
    "Real" => ["x", "y", "z"]
    "Complex" => ["z", "w", "u"]
    "Bool" => ["b", "c", "d"]
    "Prop" => ["p", "q", "r"]
    "Type" => ["α", "β", "γ"]
    "Set" => ["A", "B", "C"]
    "List" => ["xs", "ys", "zs"]
    else => if name.get(0) is some(initial) and initial.is_letter() {
      [name[..1].lower_ascii()]
    } else {
      ["x", "y", "z"]
    }
  }
}
