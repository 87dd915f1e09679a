// What a check on a set of tickets has found, as the lines that report it. There can be millions,
// so they're kept in one text.
pub type Problems { pub readonly text: Text }

pub fn Problems.new() -> Problems { Problems { text: "" } }

pub fn Problems.add(edit self, problem: Str) { @text.add("problem: {problem}\n") }

pub fn Problems.is_empty(self) -> Bool { @text.is_empty() }
