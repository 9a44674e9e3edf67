PartialDate(Account { earliest_year: 1920, latest_year: 1929, year: "19?3", month: "03", weekday: :tuesday }) => a Tuesday in March 1923
march.combine(ides) => 15 March 1923
march.plus_days(40) => a day from 10 April to 10 May in 1923
march.is_certainly_before(summer) => true
march.could_be_before(ides) => true
march.compared_with(summer) => certainly earlier
summer.days_until(ides) => from 535 days earlier to 444 days earlier
summer.days_apart(ides) => from 444 to 535 days apart
march.could_be(summer.earliest()) => false
march.earliest() => 1923-03-01
march.latest() => 1923-03-31
march.day_count() => 31
ides.possible_days() => [1923-03-15]
summer.describe() => a day in June, July or August in 1924
summer.describe_with_seasons(:northern) => a day in summer in 1924
march == ides => false
Age(72, :years) => 72 years
Age.range(40, 44, :years) => 40 to 44 years
Age.full(72, 3, 10) => 72 years, 3 months and 10 days
ides.birth_if_aged(Age.full(72, 3, 10)) => 5 December 1850
march.event_at_age(Age.range(2, 6, :weeks)) => a day from 15 March to 18 May in 1923
march.age_at(summer, :months) => 14 to 17 months
Age.range(40, 44, :years).least => 40
Age.range(40, 44, :years).greatest => 44
Age(72, :years).unit => years
Age.full(72, 3, 10).remainder?.days else 0 => 10
