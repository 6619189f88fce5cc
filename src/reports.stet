// What the organizer is shown. The organizer takes part too, so none of it may give away a pairing.
part secrecy

import random
import unicode/wrapping
import ./details
import ./draws { Draw }
import ./family { Person }
import ./history { Gift, Year }
import ./rosters { Roster, Unmatched }
import ./search { NoDraw }
import ./spelling

const width = 96.0

// All that `draw` prints, when it has made one.
pub fn drawn(draw: Draw, past: [Gift], unmatched: Unmatched) -> Text {
  unmatched_in_history(past, draw.people) + unmatched_in_sheets(unmatched) + ready_to_send(draw)
}

pub fn already_drawn(draw: Draw, unmatched: Unmatched) -> Text {
  unmatched_in_sheets(unmatched)
    + "{draw.year} is already drawn, and stays as it is.\n{ready_to_send(draw)}"
}

// All that `mend` prints, when it has made a new edition. `renamed` is `was` with today's names.
pub fn mended(was: Draw, renamed: Draw, now: Draw, past: [Gift], unmatched: Unmatched) -> Text {
  unmatched_in_history(past, now.people)
    + unmatched_in_sheets(unmatched)
    + renamings(was.people, renamed.people)
    + changes(renamed.people, now.people)
    + ready_to_send(now)
}

pub fn nothing_to_mend(draw: Draw, unmatched: Unmatched) -> Text {
  unmatched_in_sheets(unmatched) + "There is nothing to mend.\n{ready_to_send(draw)}"
}

fn ready_to_send(draw: Draw) -> Text {
  "{summary(draw)}Send everyone their own note from {draw.year}/notes, unopened.\n"
}

pub fn summary(draw: Draw) -> Text {
  households = draw.people.group_by(person => person.household)
  countries = Set.of(draw.people.map(person => person.country))
  var text = "Gift draw {draw.year}, edition {draw.edition}: {draw.people.size} people, "
    + "{households.size} households, {countries.size.with_noun("country", "countries")}.\n"

  // A misspelled household would count as a new one, and here that's easy to spot.
  for household in households.keys().sorted_by(name => spelling.strict_key(name)) {
    members = households.get(household) else panic("that's one of its keys")
    text += "  {household}: {members.map(person => person.name).join(", ")}\n"
  }

  text
    + history_lines(draw)
    + to_chase("No address yet", draw.people, person => person.address.is_empty())
    + to_chase("No wishes yet", draw.people, person => person.wishes.is_empty())
    + buyers(draw)
}

// A family in which everyone lacks it doesn't use it, and has nobody to chase.
fn to_chase(heading: Str, people: [Person], lacks: fn(Person) -> Bool) -> Text {
  names = people.filter(lacks).map(person => person.name)
  if names.is_empty() or names.size == people.size { return "" }
  "{heading}:\n{name_list(names)}"
}

pub fn buyers(draw: Draw) -> Text {
  var names = List<Text>()
  for position, person in draw.people {
    if draw.has_bought[position] { names.push(person.name) }
  }

  if names.is_empty() { return "Nobody has bought a present yet.\n" }
  "Presents bought, {names.size} of {draw.people.size}:\n{name_list(names)}"
}

// All that `details` prints. It has every wish and no changes, since which of those a note shows
// depends on the giver.
pub fn details_of(draw: Draw, name: Text) -> Text? {
  person = draw.people[try family.positions_meant(draw.people, [name])[0]]
  "{person.name}, {draw.year}, edition {draw.edition}\n{details.in_full(person, draw.currency)}"
}

// This doesn't count the repeats, which would help to tell which they are.
fn history_lines(draw: Draw) -> Text {
  relaxed = draw.earlier_years.filter(year => draw.newest_repeat is some(newest) and year <= newest)
  avoided = draw.earlier_years.filter(year => not relaxed.has(year))
  var text = ""
  if not avoided.is_empty() {
    text += "The first draw repeated nothing from {year_list(avoided)}.\n"
  }

  if not relaxed.is_empty() {
    text += "The first draw had to relax {year_list(relaxed)}.\n"
  }

  text
}

// Writes each run of years as one item, as in "2019, 2021-2026".
fn year_list(years: [Year]) -> Text {
  var runs = List<(Year, Year)>()
  for year in years {
    if edit runs.last() is some(run) and run.1 + 1 == year {
      run.1 = year
    } else {
      runs.push((year, year))
    }
  }

  runs.map(((first, last)) => if first == last { "{first}" } else { "{first}-{last}" }).join(", ")
}

// The two lists have the same people, in the same order.
fn renamings(was: [Person], now: [Person]) -> Text {
  var names = List.filled_by(was.size, at => (was[at].name, now[at].name))
  names.retain(((former, today)) => spelling.loose_key(former) != spelling.loose_key(today))
  if names.is_empty() { return "" }
  names.sort_by(((_, today)) => spelling.strict_key(today))
  "Renamed:\n" + names.map(((former, today)) => "  {former} is now {today}\n").join("")
}

// This doesn't say whose recipient changed, since that's who gives to a newcomer, or gave to
// someone who withdrew. Nor does it say how many did, which can give that away too.
fn changes(was: [Person], now: [Person]) -> Text {
  var text = ""
  for (heading, names) in [("Joined", only_in(now, was)), ("Withdrew", only_in(was, now))] {
    if not names.is_empty() { text += "{heading}:\n{name_list(names)}" }
  }

  text + "Mended. Every note is new, so that you can't tell whose recipient changed.\n"
}

fn only_in(people: [Person], others: [Person]) -> List<Text> {
  known = family.positions(others)
  people.map(person => person.name).filter(name => not known.has(spelling.strict_key(name)))
}

// A name that's spelled differently this year would lose its history without a word.
fn unmatched_in_history(past: [Gift], people: [Person]) -> Text {
  to_check("In earlier years but not in people.csv", history.unmatched(past, people))
}

// The same goes for its wishes, and for being kept apart.
fn unmatched_in_sheets(unmatched: Unmatched) -> Text {
  to_check("In wishes.csv but not in people.csv", unmatched.wishers)
    + to_check("In keep_apart but not taking part", unmatched.kept_apart)
}

fn to_check(heading: Str, names: [Text]) -> Text {
  if names.is_empty() { return "" }
  "{heading} (check the spelling):\n{name_list(names)}"
}

pub fn no_draw(problem: NoDraw, people: [Person]) -> Text {
  // The report lists the givers that the search named, with the number of their recipients.
  claim match problem {
    :by_rules(givers, recipients) => result.contains(short_givers(givers, recipients.size))
    :by_purchases(givers, count) => result.contains(short_givers(givers, count))
  }

  match problem {
    :by_rules(givers, recipients) => "No draw is possible.\n"
      + short_givers(givers, recipients.size)
      + few_recipients(recipients, people)
      + what_to_look_at(people)
    :by_purchases(givers, count) => "No draw is possible that leaves the buyers alone.\n"
      + short_givers(givers, count)
      + "Loosen their limits, or find a buyer who is willing to change and use bought --undo.\n"
  }
}

fn what_to_look_at(people: [Person]) -> Text {
  if people.all(person => person.kept_apart.is_empty()) {
    return "Look at their households, their spending ranges and who can ship abroad.\n"
  }

  "Look at their households, their spending ranges, who can ship abroad and who is kept apart.\n"
}

fn short_givers(givers: [Text], recipient_count: Int) -> Text {
  claim result.ends_with(name_list(givers))

  if givers.size == 1 {
    return "This giver has no possible recipient:\n{name_list(givers)}"
  }

  "These {givers.size} givers have {possible(recipient_count)} among them:\n{name_list(givers)}"
}

// Names the recipients, or everyone else if that's shorter.
fn few_recipients(recipients: [Text], people: [Person]) -> Text {
  if recipients.is_empty() { return "" }
  others = people.map(person => person.name).filter(name => not recipients.has(name))
  if others.size < recipients.size { return "None of them can give to:\n{name_list(others)}" }
  "They can only give to:\n{name_list(recipients)}"
}

fn possible(count: Int) -> Text {
  if count == 0 { return "no possible recipient" }
  "only {count.with_noun("possible recipient", "possible recipients")}"
}

fn name_list(names: [Text]) -> Text {
  rows = wrapping.at_spaces(names.join(", "), width, word => F64(word.char_count()))
  rows.map(row => "  {row}\n").join("")
}
