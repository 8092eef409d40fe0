// Which awards a statement lists, and where.
part of laws

// Where the award at `at` comes on a statement of `today`, once it has been made.
pub spec fn row(awards: [Award], at: Int, today: Date) -> Int {
  require 0 <= at <= awards.size
  claim result >= 0

  made_by(awards[..at], today).size
}

// No award goes missing. Each is either in the table or named as not included, in its order.
pub proof fn each_award_is_listed_or_named(graduate: Graduate, today: Date, at: Int) {
  require 0 <= at < graduate.awards.size

  spec award = graduate.awards[at]
  spec listed_before = row(graduate.awards, at, today)
  claim if assess(graduate, today) returns statement {
    statement.awards.size == graduate.awards.count(each => each.is_made(today))
      and statement.awards.size + statement.not_included.size == graduate.awards.size
      and if award.agreed is some(made) and today < made {
        named = statement.not_included[at - listed_before]
        named.name == award.name and named.agreed == made
      } else {
        statement.awards[listed_before].name == award.name
      }
  }

  rows_line_up(graduate.awards, today, at)
  later_awards_line_up(graduate.awards, today, at)
}
