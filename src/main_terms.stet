// Defines the terms that main's claims use. The program runs none of this.
part of main

spec fn was_all_matched(plan: Plan, options: Options) -> Bool {
  (any plans.make(_, rows, _, _) returned _ { are_all_matched(plan, rows, options) })
    or any plans.follow(_, rows, _) returned _ { are_all_matched(plan, rows, options) }
}

spec fn are_all_matched(plan: Plan, rows: [Citation], options: Options) -> Bool {
  were_read(rows, options) and citations.are_all_matched(plan.survey, rows)
}

spec fn was_planned(
  plan: Plan,
  given_budget: Str,
  given_builds: [BuildName],
  options: Options,
) -> Bool {
  (any survey.take_stock(_, _) returned stock { identical(stock, plan.survey) })
    and any plans.make(_, rows, budget, retired) returned made {
      identical(made, plan)
        and budget == parse_budget(given_budget)
        and retired == given_builds
        and were_read(rows, options)
    }
}

spec fn was_followed(plan: Plan, file: cli.File, options: Options) -> Bool {
  any plans.follow(stock, rows, followed) returned made {
    identical(made, plan)
      and were_read(rows, options)
      and was_saved_in(file, followed)
      and followed.is_up_to_date(stock.ledger)
      and any survey.take_stock(_, rules) returned taken {
        identical(taken, stock) and rules == followed.rules
      }
  }
}

spec fn was_saved_in(file: cli.File, followed: SavedPlan) -> Bool {
  any io.read(path, _) returned contents {
    path == file.path() and any saved_plans.decode(decoded) returned saved {
      decoded == contents and identical(saved, followed)
    }
  }
}

spec fn were_read(rows: [Citation], options: Options) -> Bool {
  if options.incidents is some(file) {
    any io.read_text(path, _) returned text {
      path == file.path()
        and any incidents.parse(parsed) returned all { parsed == text and all == rows }
    }
  } else {
    rows.is_empty()
  }
}
