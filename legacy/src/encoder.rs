//! Parses statements, and replaces each variable's name with a count of binders.

use crate::archive::{Archive, Id, Node};
use crate::syntax::{APPLY, Form, OPERATORS, Operator, Token, tokens};
use crate::{Error, content_lines};
use std::collections::HashMap;
use std::ops::Range;

/// Encodes a file that has a line `name: statement` for each theorem.
pub fn encode(source: &str) -> Result<Archive, Error> {
    let mut archive = Archive::default();
    for (line, text) in content_lines(source) {
        let theorem = encode_line(text, &mut archive).map_err(|message| Error { line, message })?;
        archive.theorems.push(theorem);
    }
    Ok(archive)
}

/// Stores a line's nodes, and returns the theorem's name and its statement.
pub fn encode_line(line: &str, archive: &mut Archive) -> Result<(String, Id), String> {
    let tokens = tokens(line)?;
    let name = match tokens[..] {
        [Token::Name(name), Token::Symbol(':'), ..] if !name.starts_with('_') => name,
        _ => return Err("expected a theorem's name and a colon".into()),
    };
    let parser = Parser {
        tokens,
        at: 2,
        waiting: Vec::new(),
        scope: HashMap::new(),
        depth: 0,
        is_in_shared_sort: false,
        archive,
    };
    Ok((name.into(), parser.statement()?))
}

/// Something that has begun, and is waiting for the expression to its right.
enum Waiting<'a> {
    Parenthesis,
    /// The sort of the first of `names`, which are positions of tokens. A colon follows them.
    Sort {
        kind: &'static Operator,
        names: Range<usize>,
    },
    Body {
        kind: &'static Operator,
        name: &'a str,
        sort: Id,
    },
    Prefix(&'static Operator),
    Infix(&'static Operator, Id),
}

struct Parser<'a> {
    tokens: Vec<Token<'a>>,
    at: usize,
    waiting: Vec<Waiting<'a>>,
    /// For each name, the depths of the open binders that introduce it, with the innermost last.
    scope: HashMap<&'a str, Vec<usize>>,
    depth: usize,
    /// Such a sort can't have a binder in it, so there's never more than one open.
    is_in_shared_sort: bool,
    archive: &'a mut Archive,
}

impl<'a> Parser<'a> {
    fn next(&mut self) -> Token<'a> {
        self.at += 1;
        self.tokens[self.at - 1]
    }

    fn statement(mut self) -> Result<Id, String> {
        let mut value = self.operand()?;
        loop {
            let token = self.next();
            let infix = if token.begins_argument() {
                self.at -= 1;
                Some(&APPLY)
            } else {
                OPERATORS.iter().find(|op| op.is_infix() && token == Token::Symbol(op.symbol))
            };
            value = self.finish_before(infix, value)?;
            if let Some(op) = infix {
                self.waiting.push(Waiting::Infix(op, value));
                value = self.operand()?;
                continue;
            }
            match (self.waiting.pop(), token) {
                (None, Token::End) => return Ok(value),
                (Some(Waiting::Parenthesis), Token::Symbol(')')) => {}
                (Some(Waiting::Sort { kind, names }), Token::Symbol(',')) => {
                    self.begin_body(kind, names, value);
                    value = self.operand()?;
                }
                (None, _) => return Err(token.unexpected("an operator")),
                (Some(Waiting::Parenthesis), _) => return Err(token.unexpected("')'")),
                (Some(_), _) => return Err(token.unexpected("','")),
            }
        }
    }

    /// Reads as far as the next name or numeral, and returns that.
    fn operand(&mut self) -> Result<Id, String> {
        loop {
            match self.next() {
                Token::Name(name) => return self.resolve(name),
                Token::Numeral(digits) => return self.numeral(digits),
                Token::Symbol('(') => self.waiting.push(Waiting::Parenthesis),
                token => {
                    let op = OPERATORS
                        .iter()
                        .find(|op| !op.is_infix() && token == Token::Symbol(op.symbol))
                        .ok_or_else(|| token.unexpected("an expression"))?;
                    match op.form {
                        Form::Binder => self.begin_binder(op)?,
                        _ => self.waiting.push(Waiting::Prefix(op)),
                    }
                }
            }
        }
    }

    fn numeral(&mut self, digits: &str) -> Result<Id, String> {
        let is_argument = matches!(self.waiting.last(), Some(&Waiting::Infix(&APPLY, _)));
        if !is_argument && self.tokens[self.at].begins_argument() {
            return Err(
                "a numeral can only be applied if it's in parentheses, as in '(2) x'".into()
            );
        }
        Ok(self.archive.share(Node::Numeral(digits.into())))
    }

    fn resolve(&mut self, name: &str) -> Result<Id, String> {
        let node = match self.scope.get(name).and_then(|depths| depths.last()) {
            Some(introduced) => Node::Variable(self.depth - 1 - introduced),
            None if name.starts_with('_') => return Err(format!("nothing introduces {name}")),
            None => Node::Constant(name.into()),
        };
        Ok(self.archive.share(node))
    }

    fn begin_binder(&mut self, kind: &'static Operator) -> Result<(), String> {
        let start = self.at;
        while matches!(self.tokens[self.at], Token::Name(_)) {
            self.at += 1;
        }
        let names = start..self.at;
        match self.next() {
            token if names.is_empty() => return Err(token.unexpected("a variable's name")),
            Token::Symbol(':') => {}
            token => return Err(token.unexpected("':'")),
        }
        // A shared sort is read once for each name, so nesting them would take exponential time.
        if self.is_in_shared_sort {
            return Err("variables can't share a sort that has a binder in it".into());
        }
        self.is_in_shared_sort = names.len() > 1;
        self.waiting.push(Waiting::Sort { kind, names });
        Ok(())
    }

    /// Introduces the first of `names`. `∀ x y : S, b` is short for `∀ x : S, ∀ y : S, b`, so if
    /// there are more, this goes back to read the sort again.
    fn begin_body(&mut self, kind: &'static Operator, mut names: Range<usize>, sort: Id) {
        let Token::Name(name) = self.tokens[names.start] else { unreachable!("these are names") };
        self.scope.entry(name).or_default().push(self.depth);
        self.depth += 1;
        self.waiting.push(Waiting::Body { kind, name, sort });
        names.start += 1;
        self.is_in_shared_sort = !names.is_empty();
        if !names.is_empty() {
            self.at = names.end + 1;
            self.waiting.push(Waiting::Sort { kind, names });
        }
    }

    /// Completes what's waiting and binds more tightly than the operator that comes `next`. If none
    /// does, it completes everything back to the nearest parenthesis or sort.
    fn finish_before(&mut self, next: Option<&Operator>, mut value: Id) -> Result<Id, String> {
        loop {
            let (op, node) = match self.waiting.last() {
                Some(&Waiting::Prefix(op)) => (op, Node::Prefix(op, value)),
                Some(&Waiting::Infix(op, left)) => (op, Node::Infix(op, left, value)),
                Some(&Waiting::Body { kind, name, sort }) if next.is_none() => {
                    self.scope.entry(name).or_default().pop();
                    self.depth -= 1;
                    let hint = (!name.starts_with('_')).then(|| name.into());
                    (kind, Node::Binder { kind, hint, sort, body: value })
                }
                _ => return Ok(value),
            };
            if let Some(next) = next {
                if next.level > op.level || (next.level == op.level && op.form == Form::Right) {
                    return Ok(value);
                }
                if next.level == op.level && op.form == Form::Unchained {
                    return Err(format!(
                        "'{}' after '{}' needs parentheses",
                        next.symbol, op.symbol
                    ));
                }
            }
            self.waiting.pop();
            value = self.archive.share(node);
        }
    }
}
