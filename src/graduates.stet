// A graduate's record, and how to read one.
import json { Json }
import time { Date }
import ./awards { Award, calendar_days, made_by }
import ./history { History, full_day }

// With more than this, which is billions, the service that remains could overflow.
const most_awards = Int.max_value() / (calendar_days * full_day)

// All that the trust knows of one graduate. The awards are served in the order that they're listed.
pub data Graduate is Json { awards: List<Award>, history: History }
  where awards.size <= most_awards, "a graduate has too many awards"

// Reads a graduate's record. An unknown field is refused, since a misspelled "to" or "approved"
// would otherwise change what's owed without a word.
pub fn Graduate.from_json(source: [u8]) -> Graduate fails json.Error {
  json.decode_strict<Graduate>(source)
}

// Returns the awards that have been made by `today`. A statement's figures are for those alone.
internal fn Graduate.awards_on(self, today: Date) -> List<Award> {
  claim result == made_by(@awards, today)

  @awards.filter(award => award.is_made(today))
}
