// What the service knows about a table in the warehouse.
import json { Json }

// The name of a table or a column. It has just one spelling, or a query of "EMAIL" wouldn't count
// as a use of "email".
pub type Name = Text where is_name(it), "must be 1 to 128 lower-case letters, digits or underscores"

fn is_name(text: Str) -> Bool {
  1 <= text.size <= 128 and text.bytes.all(byte => byte is 'a'..='z' | '0'..='9' | '_')
}

pub const max_columns = 500

pub data Schema { columns: Set<Name>, sensitive: Set<Name> }
pub Schema is Json
