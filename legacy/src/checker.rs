//! Checks that a line of a catalog says what the archive does.

use crate::archive::{Archive, Id, Node};
use crate::encoder::encode_line;

/// An archive without its hints, so that two statements have one id if they have one structure.
pub struct Checker {
    bare: Archive,
}

impl Checker {
    pub fn new(stored: Archive) -> Checker {
        let mut bare = Archive::default();
        let mut ids = Vec::new();
        for node in stored.nodes {
            ids.push(bare.share(without_hint(node, &ids)));
        }
        bare.theorems = stored.theorems.into_iter().map(|(name, id)| (name, ids[id])).collect();
        Checker { bare }
    }

    /// Returns whether `entry` encodes to the name and the structure of the theorem at `position`.
    pub fn confirms(&self, position: usize, entry: &str) -> bool {
        self.find(entry).is_some_and(|found| self.bare.theorems.get(position) == Some(&found))
    }

    fn find(&self, entry: &str) -> Option<(String, Id)> {
        let mut encoded = Archive::default();
        let (name, statement) = encode_line(entry, &mut encoded).ok()?;
        let mut ids = Vec::new();
        for node in encoded.nodes {
            ids.push(self.bare.find(&without_hint(node, &ids))?);
        }
        Some((name, ids[statement]))
    }
}

/// Drops a node's hint, and gives its parts their new `ids`.
fn without_hint(node: Node, ids: &[Id]) -> Node {
    match node {
        Node::Variable(_) | Node::Constant(_) | Node::Numeral(_) => node,
        Node::Prefix(op, operand) => Node::Prefix(op, ids[operand]),
        Node::Infix(op, left, right) => Node::Infix(op, ids[left], ids[right]),
        Node::Binder { kind, sort, body, .. } => {
            Node::Binder { kind, hint: None, sort: ids[sort], body: ids[body] }
        }
    }
}
