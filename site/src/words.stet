// How the page writes its numbers.
import printf

pub fn size(bytes: Int) -> Text { printf.format_size(bytes, :decimal).replace(".0 ", " ") }

pub fn exact_size(bytes: Int) -> Text { bytes.with_noun("byte", "bytes") }

pub fn files(count: Int) -> Text { count.with_noun("file", "files") }

expect [size(0), size(543_000_000), size(1_250_000_001)] == ["0 B", "543 MB", "1.3 GB"]
