// Works out when an ancestor was born, from sources that each know only part of it.
import partial_dates { Account, PartialDate }

fn main() {
  // A letter says that Ada was born "one March in the twenties".
  letter = PartialDate(Account { year: "192?", month: "03" })
  Console.print("The letter:      {letter}")

  // The parish register covers 1900 to 1950. It's stained, but it names the weekday.
  register =
    PartialDate(Account { earliest_year: 1900, latest_year: 1950, year: "19?3", weekday: :tuesday })
  Console.print("The register:    {register}")

  birth = letter.combine(register)
  Console.print("Her birth:       {birth}")
  Console.print("Forty days on:   {birth.plus_days(40)}")

  voyage = PartialDate(Account { year: "1924", season: :summer })
  Console.print("The voyage:      {voyage}")
  Console.print("Her birth was:   {birth.compared_with(voyage)}")
  Console.print("The voyage came: {birth.days_until(voyage)}")

  // A cousin is sure that she was born in the autumn.
  cousin = PartialDate(Account { year: "192?", season: :autumn })
  verdict = birth.combine(cousin).describe() catch e { "{e}" }
  Console.print("With the cousin: {verdict}")
}
