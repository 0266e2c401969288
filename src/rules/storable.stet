// Postgres can't store every Text or Date. A request is read into these types instead, so that its
// refusal can name the field.
import time { Date }

pub type StorableText = Text where not it.has(0), "can't contain a NUL"
pub type StorableDate = Date where it.year >= 1, "can't be in the year 0000"
