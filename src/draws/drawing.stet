// A year's first edition.
part of draws

pub fn draw(
  year: Year,
  take currency: Text?,
  people: [Person],
  past: [Gift],
  edit rng: random.Rng,
) -> Draw {
  proved require family.is_unambiguous(people)
  claim if succeeds {
    result.people == people and every giver, assignment in result.assignments {
      family.can_give(people[giver], people[assignment.recipient])
    }
  }

  // Nobody is drawn for someone from whom they're kept apart.
  claim if succeeds {
    every giver, assignment in result.assignments {
      not people[giver].kept_apart.has(people[assignment.recipient].name)
        and not people[assignment.recipient].kept_apart.has(people[giver].name)
    }
  }

  // No other draw has fewer repeats from some year, unless it has more from a later one. And all
  // that the organizer can see of it follows from what they entered.
  claim if succeeds { result.is_first_edition(year, old currency, people, past) }

  // If there's no draw, the givers who are named have too few possible recipients among them.
  claim if fails problem {
    problem.is_true(people, List.filled(people.size, Start.newcomer))
  }

  starts = List.filled(people.size, Start.newcomer)
  recipients = search.recipients(people, starts, past, edit rng)
  assignments = recipients.map(recipient => Assignment { recipient })
  prove starts == first_problem(people, past).starts
  prove assignments.map(assignment => Int(assignment.recipient)) == recipients
  check_exchange(people, assignments)
  Draw {
    year,
    currency,
    people,
    earlier_years: history.years(past),
    newest_repeat: history.newest_repeat(past, people, recipients),
    has_bought: List.filled(people.size, false),
    assignments,
  }
}

pub spec fn Draw.is_first_edition(
  self,
  year: Year,
  currency: Text?,
  people: [Person],
  past: [Gift],
) -> Bool {
  @year == year
    and @currency == currency
    and @edition == 1
    and @people == people
    and @earlier_years == history.years(past)
    and history.is_newest_repeat(@newest_repeat, past, people, @chosen())
    and first_problem(people, past).is_best(@chosen())
    and not @has_undone_purchase
    and not @has_bought.has(true)
}

spec fn first_problem(people: [Person], past: [Gift]) -> Problem {
  Problem { people, starts: people.map(_ => Start.newcomer), past }
}

// That includes `newest_repeat`, though it's worked out from the pairings.
pub proof fn first_editions_look_alike(a: Draw, b: Draw, past: [Gift]) {
  require a.is_first_edition(a.year, a.currency, a.people, past)
  require b.is_first_edition(a.year, a.currency, a.people, past)
  claim a.looks_like(b)

  search.best_draws_relax_alike(
    first_problem(a.people, past),
    a.chosen(),
    b.chosen(),
    a.newest_repeat,
    b.newest_repeat,
  )
}
