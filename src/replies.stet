// The replies that several routes send.
import json { Json }

// A whole list from a deal's file, which the quotas keep small enough to need no pages.
pub data Items<T> { items: List<T> }
pub Items<T: Json> is Json

// The number that a new amendment, receipt, walkthrough or concession was given.
pub data Added is Json { number: Int }
