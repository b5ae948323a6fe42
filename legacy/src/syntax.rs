//! The symbols of a statement, and how its text splits into them.

#[derive(Clone, Copy, PartialEq, Eq, Hash)]
pub enum Form {
    Binder,
    Prefix,
    /// `a - b - c` is `(a - b) - c`.
    Left,
    /// `a → b → c` is `a → (b → c)`.
    Right,
    /// `a = b = c` is an error.
    Unchained,
}

#[derive(PartialEq, Eq, Hash)]
pub struct Operator {
    /// What an archive calls it.
    pub word: &'static str,
    pub symbol: char,
    /// A higher level binds more tightly.
    pub level: u8,
    pub form: Form,
}

const fn operator(word: &'static str, symbol: char, level: u8, form: Form) -> Operator {
    Operator { word, symbol, level, form }
}

pub const APPLY: Operator = operator("apply", ' ', 12, Form::Left);

pub static OPERATORS: [Operator; 26] = [
    operator("forall", '∀', 0, Form::Binder),
    operator("exists", '∃', 0, Form::Binder),
    operator("lambda", 'λ', 0, Form::Binder),
    operator("iff", '↔', 1, Form::Unchained),
    operator("implies", '→', 2, Form::Right),
    operator("or", '∨', 3, Form::Right),
    operator("and", '∧', 4, Form::Right),
    operator("not", '¬', 5, Form::Prefix),
    operator("eq", '=', 6, Form::Unchained),
    operator("ne", '≠', 6, Form::Unchained),
    operator("lt", '<', 6, Form::Unchained),
    operator("le", '≤', 6, Form::Unchained),
    operator("gt", '>', 6, Form::Unchained),
    operator("ge", '≥', 6, Form::Unchained),
    operator("in", '∈', 6, Form::Unchained),
    operator("subset", '⊆', 6, Form::Unchained),
    operator("add", '+', 7, Form::Left),
    operator("sub", '-', 7, Form::Left),
    operator("union", '∪', 7, Form::Left),
    operator("mul", '*', 8, Form::Left),
    operator("div", '/', 8, Form::Left),
    operator("inter", '∩', 8, Form::Left),
    operator("neg", '-', 9, Form::Prefix),
    operator("pow", '^', 10, Form::Right),
    operator("compose", '∘', 11, Form::Right),
    APPLY,
];

impl Operator {
    pub fn is_infix(&self) -> bool {
        !matches!(self.form, Form::Binder | Form::Prefix)
    }
}

#[derive(Clone, Copy, PartialEq)]
pub enum Token<'a> {
    Name(&'a str),
    Numeral(&'a str),
    Symbol(char),
    End,
}

impl Token<'_> {
    pub fn begins_argument(self) -> bool {
        matches!(self, Token::Name(_) | Token::Numeral(_) | Token::Symbol('('))
    }

    pub fn unexpected(self, wanted: &str) -> String {
        match self {
            Token::Name(text) | Token::Numeral(text) => format!("expected {wanted}, not '{text}'"),
            Token::Symbol(symbol) => format!("expected {wanted}, not '{symbol}'"),
            Token::End => format!("expected {wanted} before the end of the line"),
        }
    }
}

fn starts_name(c: char) -> bool {
    c != 'λ' && matches!(c, 'a'..='z' | 'A'..='Z' | 'α'..='ω' | 'Α'..='Ρ' | 'Σ'..='Ω' | '_')
}

fn continues_name(c: char) -> bool {
    starts_name(c) || c.is_ascii_digit() || c == '\''
}

/// Splits a line into tokens, of which the last is `End`.
pub fn tokens(line: &str) -> Result<Vec<Token<'_>>, String> {
    if line.contains("--") {
        return Err(
            "two minus signs can't touch, and a comment is a line that begins with '#'".into()
        );
    }
    let mut tokens = Vec::new();
    let mut rest = line.trim_ascii_start();
    while let Some(first) = rest.chars().next() {
        let word = || &rest[..rest.find(|c| !continues_name(c)).unwrap_or(rest.len())];
        let (token, size) = if starts_name(first) {
            let name = word();
            (Token::Name(name), name.len())
        } else if first.is_ascii_digit() {
            let digits = word();
            if !digits.bytes().all(|byte| byte.is_ascii_digit()) {
                return Err(format!("'{digits}' is neither a numeral nor a name"));
            }
            (Token::Numeral(digits), digits.len())
        } else {
            (Token::Symbol(first), first.len_utf8())
        };
        tokens.push(token);
        rest = rest[size..].trim_ascii_start();
    }
    tokens.push(Token::End);
    Ok(tokens)
}
