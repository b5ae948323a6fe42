//! Nameless statements, with each distinct subexpression stored once.

use crate::syntax::Operator;
use std::collections::HashMap;
use std::fmt;

/// A node's position in its archive. A node's parts come before it.
pub type Id = usize;

#[derive(Clone, PartialEq, Eq, Hash)]
pub enum Node {
    /// How many binders lie between the variable and the one that introduced it.
    Variable(usize),
    Constant(String),
    Numeral(String),
    Prefix(&'static Operator, Id),
    Infix(&'static Operator, Id, Id),
    Binder {
        kind: &'static Operator,
        hint: Option<String>,
        sort: Id,
        body: Id,
    },
}

#[derive(Default)]
pub struct Archive {
    pub(crate) nodes: Vec<Node>,
    pub(crate) theorems: Vec<(String, Id)>,
    ids: HashMap<Node, Id>,
}

impl Archive {
    /// Returns the node's id, and stores it if it's new.
    pub(crate) fn share(&mut self, node: Node) -> Id {
        *self.ids.entry(node).or_insert_with_key(|node| {
            self.nodes.push(node.clone());
            self.nodes.len() - 1
        })
    }
}

impl fmt::Display for Archive {
    fn fmt(&self, out: &mut fmt::Formatter) -> fmt::Result {
        writeln!(out, "nameless 1")?;
        for (id, node) in self.nodes.iter().enumerate() {
            match node {
                Node::Variable(index) => writeln!(out, "{id} var {index}"),
                Node::Constant(name) => writeln!(out, "{id} const {name}"),
                Node::Numeral(digits) => writeln!(out, "{id} num {digits}"),
                Node::Prefix(op, operand) => writeln!(out, "{id} {} {operand}", op.word),
                Node::Infix(op, left, right) => writeln!(out, "{id} {} {left} {right}", op.word),
                Node::Binder { kind, hint, sort, body } => {
                    let hint = hint.as_deref().unwrap_or("_");
                    writeln!(out, "{id} {} {hint} {sort} {body}", kind.word)
                }
            }?;
        }
        for (name, statement) in &self.theorems {
            writeln!(out, "theorem {name} {statement}")?;
        }
        writeln!(out, "end")
    }
}
