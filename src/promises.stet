// What the analyst is promised of the events, once their duplicates are removed. None of it depends
// on their order, or on how they were invented. Only claims use this.
import ./dashboard { Figure, Question, answer, installed_on }
import ./events { Event, day_of }
import ./targets { Cohort, Targets }

pub spec fn meets_targets(played: [Event], stated: Targets) -> Bool {
  (every cohort in stated.cohorts { recounts_to(played, cohort) }) and every event in played {
    any cohort in stated.cohorts { is_stated(played, event, cohort) }
  }
}

// The event is by one of the cohort's players, on a day that's stated, and any step is a stated
// one.
pub spec fn is_stated(played: [Event], event: Event, cohort: Cohort) -> Bool {
  installed = cohort.date.day_number()
  installed_on(played, event.player, installed)
    and (any day in cohort.days { day_of(event.at) == installed + day.age })
    and if event.action is :tutorial_step(step) { step < cohort.steps.size }
}

// A dashboard shows exactly the cohort's stated players and cents.
pub spec fn recounts_to(played: [Event], cohort: Cohort) -> Bool {
  shown(played, cohort, :installs) == cohort.installs
    and shown(played, cohort, :players) == cohort.installs
    and (every i, step in cohort.steps { shown(played, cohort, :reached(i)) == step.players })
    and (every day in cohort.days {
      shown_at(played, cohort, day.age, :players) == day.players
        and shown_at(played, cohort, day.age, :payers) == day.payers
        and shown_at(played, cohort, day.age, :cents) == day.cents
    })
    and if cohort.payers is some(payers) { shown(played, cohort, :payers) == payers }
}

pub spec fn shown(played: [Event], cohort: Cohort, figure: Figure) -> Int {
  answer(played, Question { figure, installed: cohort.date.day_number(), day: none })
}

pub spec fn shown_at(played: [Event], cohort: Cohort, age: Int, figure: Figure) -> Int {
  installed = cohort.date.day_number()
  answer(played, Question { figure, installed, day: installed + age })
}
