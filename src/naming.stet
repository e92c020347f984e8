// The names of people and departments.
import error
import json { Json }
import unicode

pub type Name = Text where 1 <= it.char_count() <= 100

// The body of a request that gives a name, and nothing else.
pub data NewName is Json { name: Text }

// Fails with 400 unless it's a Name once the white space at its ends is gone.
pub fn NewName.trimmed(self) -> Name {
  error.check_field("name", Name.of(unicode.trim(@name)), "must have 1 to 100 characters")
}
