// The library's entry: `assess` says where a graduate stands on a date.
import json { Json }
import time { Date }
import ./accounts { Account, after_days, credit_to_date }
import ./awards { Award, Money }
import ./deadlines
import ./history { History }

// All that the trust knows of one graduate. The awards are served in the order that they're listed.
pub data Graduate is Json { awards: List<Award>, history: History }

// Days of full-time teaching.
pub type Days = Decimal(2)

pub type Status = completed | serving | overdue

// Where one award stands.
pub data Standing {
  name: Text,
  status: Status,
  served: Days,
  remaining: Days,
  deadline: Date,
  price: Money,  // What it costs to settle now.
}

pub data Statement is Json {
  as_of: Date,
  awards: List<Standing>,
  remaining: Days,
  price: Money,  // What it costs to settle every award now.
}

pub type Problem = deadline_too_late(award: Text) | total_too_large

Problem is Shown {
  fn text(self) -> Text {
    match self {
      :deadline_too_late(award) => "the deadline of {award} would be after 9999-12-31"
      :total_too_large => "the total price is too large to hold"
    }
  }
}

// Reads a graduate's record. An unknown field is refused, since a misspelled "to" or "approved"
// would otherwise change what's owed without a word.
pub fn Graduate.from_json(source: [u8]) -> Graduate { json.decode_strict<Graduate>(source) }

// Says where the graduate stands at the end of `today`. It goes through the whole history again, so
// a decision that the trust has made since is applied to the past too.
pub fn assess(graduate: Graduate, today: Date) -> Statement {
  opening = graduate.awards.map(award => open_account(award, graduate.history, today))
  current = credit_to_date(opening, graduate.history, today)
  standings = List.filled_by(current.size, at => standing(graduate.awards[at], current[at], today))
  remaining = standings.sum(award => award.remaining)
  Statement { as_of: today, remaining, price: total_price(standings), awards: standings }
}

fn open_account(award: Award, history: History, today: Date) -> Account {
  terms = award.terms_on(today)
  first_day = award.starts.day_number()
  last_day = deadlines.last_day(history, first_day, terms.days_allowed, today)
    else fail Problem.deadline_too_late(award.name)
  Account { first_day, last_day, owed: terms.required() }
}

fn standing(award: Award, account: Account, today: Date) -> Standing {
  terms = award.terms_on(today)
  deadline = Date.from_day_number(account.last_day)
  Standing {
    name: award.name,
    status: if account.owed == 0 {
      :completed
    } else if today > deadline {
      :overdue
    } else {
      :serving
    },
    served: Days.units(terms.required() - account.owed),
    remaining: Days.units(account.owed),
    deadline,
    price: terms.price(account.owed),
  }
}

fn total_price(standings: [Standing]) -> Money {
  claim if succeeds { result.units == standings.sum(award => award.price.units) }

  var total: Money = 0
  for award in standings {
    total = total.checked_add(award.price) else fail Problem.total_too_large
  }

  total
}
