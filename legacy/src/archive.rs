//! Nameless statements, with each distinct subexpression stored once.

use crate::syntax::{Form, OPERATORS, Operator};
use crate::{Error, content_lines};
use std::collections::HashMap;
use std::fmt;

const HEADER: [&str; 2] = ["nameless", "1"];

/// A node's position in its archive. A node's parts come before it.
pub type Id = usize;

#[derive(Clone, PartialEq, Eq, Hash)]
pub enum Node {
    /// How many binders lie between the variable and the one that introduced it.
    Variable(usize),
    Constant(String),
    Numeral(String),
    Prefix(&'static Operator, Id),
    Infix(&'static Operator, Id, Id),
    Binder {
        kind: &'static Operator,
        hint: Option<String>,
        sort: Id,
        body: Id,
    },
}

#[derive(Default)]
pub struct Archive {
    pub(crate) nodes: Vec<Node>,
    pub(crate) theorems: Vec<(String, Id)>,
    ids: HashMap<Node, Id>,
}

impl Archive {
    /// Reads an archive's text, and merges any nodes that it stores more than once.
    pub fn load(text: &str) -> Result<Archive, Error> {
        let mut archive = Archive::default();
        let mut ids = Vec::new();
        let mut lines = content_lines(text);
        let error = |line, message: &str| Error { line, message: message.into() };
        if !lines.next().is_some_and(|(_, first)| first.split_ascii_whitespace().eq(HEADER)) {
            return Err(error(1, "this isn't an archive"));
        }
        for (line, text) in lines {
            match text.split_ascii_whitespace().collect::<Vec<_>>()[..] {
                ["end"] => return Ok(archive),
                ["theorem", name, statement] => {
                    let id = earlier(&ids, statement).ok_or_else(|| error(line, "bad theorem"))?;
                    archive.theorems.push((name.into(), id));
                }
                [number, ref words @ ..] if number.parse() == Ok(ids.len()) => {
                    let node = parse_node(words, &ids).ok_or_else(|| error(line, "bad node"))?;
                    ids.push(archive.share(node));
                }
                _ => return Err(error(line, "bad line")),
            }
        }
        Err(error(text.lines().count(), "the archive has no end"))
    }

    /// Returns the node's id, and stores it if it's new.
    pub(crate) fn share(&mut self, node: Node) -> Id {
        *self.ids.entry(node).or_insert_with_key(|node| {
            self.nodes.push(node.clone());
            self.nodes.len() - 1
        })
    }
}

fn earlier(ids: &[Id], number: &str) -> Option<Id> {
    ids.get(number.parse::<usize>().ok()?).copied()
}

fn parse_node(words: &[&str], ids: &[Id]) -> Option<Node> {
    let operator = |word| OPERATORS.iter().find(|op| op.word == word);
    Some(match *words {
        ["var", index] => Node::Variable(index.parse().ok()?),
        ["const", name] => Node::Constant(name.into()),
        ["num", digits] => Node::Numeral(digits.into()),
        [word, operand] => Node::Prefix(
            operator(word).filter(|op| op.form == Form::Prefix)?,
            earlier(ids, operand)?,
        ),
        [word, left, right] => Node::Infix(
            operator(word).filter(|op| op.is_infix())?,
            earlier(ids, left)?,
            earlier(ids, right)?,
        ),
        [word, hint, sort, body] => Node::Binder {
            kind: operator(word).filter(|op| op.form == Form::Binder)?,
            hint: (hint != "_").then(|| hint.into()),
            sort: earlier(ids, sort)?,
            body: earlier(ids, body)?,
        },
        _ => return None,
    })
}

impl fmt::Display for Archive {
    fn fmt(&self, out: &mut fmt::Formatter) -> fmt::Result {
        writeln!(out, "{}", HEADER.join(" "))?;
        for (id, node) in self.nodes.iter().enumerate() {
            match node {
                Node::Variable(index) => writeln!(out, "{id} var {index}"),
                Node::Constant(name) => writeln!(out, "{id} const {name}"),
                Node::Numeral(digits) => writeln!(out, "{id} num {digits}"),
                Node::Prefix(op, operand) => writeln!(out, "{id} {} {operand}", op.word),
                Node::Infix(op, left, right) => writeln!(out, "{id} {} {left} {right}", op.word),
                Node::Binder { kind, hint, sort, body } => {
                    let hint = hint.as_deref().unwrap_or("_");
                    writeln!(out, "{id} {} {hint} {sort} {body}", kind.word)
                }
            }?;
        }
        for (name, statement) in &self.theorems {
            writeln!(out, "theorem {name} {statement}")?;
        }
        writeln!(out, "end")
    }
}
