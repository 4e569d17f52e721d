// Compares what people have typed.
import unicode

// Spaces at either end are no difference.
pub fn is_same_text(first: Str, second: Str) -> Bool { unicode.trim(first) == unicode.trim(second) }
