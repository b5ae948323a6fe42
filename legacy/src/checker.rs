//! Checks that a line of a catalog says what the archive does.

use crate::archive::{Archive, Id, Node};
use crate::encoder::encode_line;
use std::collections::HashMap;

pub enum Verdict {
    Faithful,
    /// It has the theorem's structure, but a variable has lost a hint that it could have kept.
    HintDropped,
    Different,
}

pub struct Checker {
    stored: Archive,
}

impl Checker {
    pub fn new(stored: Archive) -> Checker {
        Checker { stored }
    }

    /// Encodes `line`, and compares it with the name, the structure and the hints of the theorem at
    /// `position`.
    pub fn compare(&self, position: usize, line: &str) -> Verdict {
        let mut written = Archive::default();
        match (self.stored.theorems.get(position), encode_line(line, &mut written)) {
            (Some((name, root)), Ok((written_name, written_root))) if *name == written_name => {
                compare_statements(&self.stored.nodes, *root, &written.nodes, written_root)
            }
            _ => Verdict::Different,
        }
    }
}

/// In each pair of ids, the first is a stored node and the second the written one at its place.
enum Step<'a> {
    Compare(Id, Id),
    EnterBody(Option<Hint<'a>>, Id, Id),
    LeaveBody,
}

/// Walks the two as trees, so sharing doesn't count. The encoder made each written name a hint.
fn compare_statements(stored: &[Node], root: Id, written: &[Node], written_root: Id) -> Verdict {
    use Node::{Binder, Constant, Infix, Numeral, Prefix, Variable};
    let mut hints = Hints::default();
    let mut steps = vec![Step::Compare(root, written_root)];
    while let Some(step) = steps.pop() {
        match step {
            Step::Compare(id, written_id) => match (&stored[id], &written[written_id]) {
                (Variable(index), Variable(other)) if index == other => hints.use_variable(*index),
                (Constant(name), Constant(other)) if name == other => hints.use_name(name),
                (Numeral(digits), Numeral(other)) if digits == other => {}
                (&Prefix(op, operand), &Prefix(other, other_operand)) if op == other => {
                    steps.push(Step::Compare(operand, other_operand));
                }
                (&Infix(op, left, right), &Infix(other, other_left, other_right))
                    if op == other =>
                {
                    steps.push(Step::Compare(right, other_right));
                    steps.push(Step::Compare(left, other_left));
                }
                (
                    Binder { kind, hint, sort, body },
                    Binder { kind: other, hint: name, sort: other_sort, body: other_body },
                ) if kind == other => {
                    let is_kept = hint == name;
                    let hint = hint.as_deref().map(|name| Hint { name, is_kept });
                    steps.push(Step::EnterBody(hint, *body, *other_body));
                    steps.push(Step::Compare(*sort, *other_sort));
                }
                _ => return Verdict::Different,
            },
            Step::EnterBody(hint, body, other_body) => {
                hints.enter_body(hint);
                steps.push(Step::LeaveBody);
                steps.push(Step::Compare(body, other_body));
            }
            Step::LeaveBody => hints.leave_body(),
        }
    }
    if hints.is_any_dropped { Verdict::HintDropped } else { Verdict::Faithful }
}

#[derive(Clone, Copy)]
struct Hint<'a> {
    name: &'a str,
    is_kept: bool,
}

/// Finds a hint that's dropped although its binder's body needs no constant of that name, and no
/// outer variable that has kept the same hint. A clash with a made-up name is no excuse.
#[derive(Default)]
struct Hints<'a> {
    /// The hint of each open binder, and its `uses` when the body began.
    scope: Vec<Option<(Hint<'a>, usize)>>,
    /// How often each name has been used for a constant, or for an open binder that kept it.
    uses: HashMap<&'a str, usize>,
    is_any_dropped: bool,
}

impl<'a> Hints<'a> {
    fn use_name(&mut self, name: &'a str) {
        *self.uses.entry(name).or_default() += 1;
    }

    fn use_variable(&mut self, index: usize) {
        if let Some((Hint { name, is_kept: true }, _)) = self.scope[self.scope.len() - 1 - index] {
            self.use_name(name);
        }
    }

    fn enter_body(&mut self, hint: Option<Hint<'a>>) {
        self.scope.push(hint.map(|hint| (hint, self.uses.get(hint.name).copied().unwrap_or(0))));
    }

    fn leave_body(&mut self) {
        let Some((hint, before)) = self.scope.pop().expect("a body is open") else { return };
        let uses = self.uses.entry(hint.name).or_default();
        if hint.is_kept {
            // The new uses were of this variable, which no outer binder could hide.
            *uses = before;
        } else if *uses == before {
            self.is_any_dropped = true;
        }
    }
}
