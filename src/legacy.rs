//! The Rust side of legacy.stet.

// stet writes this module, which has the types of legacy.stet.
mod stet;

type Result<T> = std::result::Result<T, Box<dyn std::error::Error>>;

fn bad_line(error: legacy::Error) -> stet::BadLine {
    stet::BadLine { line: error.line, message: error.message }
}

pub fn encode(source: &str) -> Result<String> {
    Ok(legacy::encode(source).map_err(bad_line)?.to_string())
}

pub fn numbered_catalog(archive: &str) -> Result<String> {
    Ok(legacy::numbered_catalog(&legacy::Archive::load(archive).map_err(bad_line)?))
}

pub struct Checker(legacy::Checker);

impl Checker {
    pub fn open(archive: &str) -> Result<Checker> {
        Ok(Checker(legacy::Checker::new(legacy::Archive::load(archive).map_err(bad_line)?)))
    }

    pub fn compare(&self, position: usize, line: &str) -> stet::Verdict {
        match self.0.compare(position, line) {
            legacy::Verdict::Faithful => stet::Verdict::Faithful,
            legacy::Verdict::HintDropped => stet::Verdict::HintDropped,
            legacy::Verdict::Different => stet::Verdict::Different,
        }
    }
}
