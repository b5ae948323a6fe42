//! The proof group's older tools for nameless theorem files.
//!
//! Nothing here recurses, so no statement is too deep for the stack.

mod archive;
mod checker;
mod encoder;
mod reader;
mod syntax;

pub use archive::Archive;
pub use checker::{Checker, Verdict};
pub use encoder::encode;
pub use reader::numbered_catalog;

/// What's wrong with a file, and on which line, counted from 1.
#[derive(Debug)]
pub struct Error {
    pub line: usize,
    pub message: String,
}

/// Returns the lines that aren't blank or comments, with their numbers.
fn content_lines(text: &str) -> impl Iterator<Item = (usize, &str)> {
    let text = text.strip_prefix('\u{feff}').unwrap_or(text);
    (1..)
        .zip(text.lines().map(str::trim_ascii))
        .filter(|(_, line)| !line.is_empty() && !line.starts_with('#'))
}
