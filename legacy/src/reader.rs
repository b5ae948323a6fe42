//! Reads statements back with numbered names, and parentheses around every compound operand and
//! every numeral that's applied.

use crate::archive::{Archive, Id, Node};
use crate::syntax::APPLY;

/// Returns a line `name: statement` for each theorem. A variable is named `_0`, `_1` and so on by
/// the depth of its binder, or `_?` if it has none, which the encoder refuses.
pub fn numbered_catalog(archive: &Archive) -> String {
    let lines = archive.theorems.iter();
    lines.map(|(name, id)| format!("{name}: {}\n", statement(archive, *id))).collect()
}

enum Step {
    Write(String),
    /// A node, and the number of binders around it.
    Bare(Id, usize),
    Operand(Id, usize),
}

fn statement(archive: &Archive, root: Id) -> String {
    use Step::{Bare, Operand, Write};
    let mut text = String::new();
    let mut steps = vec![Bare(root, 0)];
    while let Some(step) = steps.pop() {
        let parts = match step {
            Write(piece) => {
                text.push_str(&piece);
                continue;
            }
            Operand(id, depth) => match archive.nodes[id] {
                Node::Variable(_) | Node::Constant(_) | Node::Numeral(_) => vec![Bare(id, depth)],
                _ => vec![Write("(".into()), Bare(id, depth), Write(")".into())],
            },
            Bare(id, depth) => match archive.nodes[id] {
                Node::Variable(index) if index < depth => {
                    vec![Write(format!("_{}", depth - 1 - index))]
                }
                Node::Variable(_) => vec![Write("_?".into())],
                Node::Constant(ref word) | Node::Numeral(ref word) => vec![Write(word.clone())],
                Node::Prefix(op, operand) => vec![Write(op.symbol.into()), Operand(operand, depth)],
                Node::Infix(&APPLY, left, right)
                    if matches!(archive.nodes[left], Node::Numeral(_)) =>
                {
                    let (open, close) = (Write("(".into()), Write(") ".into()));
                    vec![open, Bare(left, depth), close, Operand(right, depth)]
                }
                Node::Infix(op, left, right) => {
                    let gap = if *op == APPLY { " ".into() } else { format!(" {} ", op.symbol) };
                    vec![Operand(left, depth), Write(gap), Operand(right, depth)]
                }
                Node::Binder { kind, sort, body, .. } => vec![
                    Write(format!("{} _{depth} : ", kind.symbol)),
                    Operand(sort, depth),
                    Write(", ".into()),
                    Operand(body, depth + 1),
                ],
            },
        };
        steps.extend(parts.into_iter().rev());
    }
    text
}
