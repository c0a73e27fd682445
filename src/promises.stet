// What the analyst is promised of the events, once their duplicates are removed. None of it depends
// on their order, or on how they were invented. Only claims use this.
import ./dashboard { Figure, Question, answer }
import ./events { Event }
import ./targets { Cohort }

// A dashboard shows exactly the cohort's stated players and cents.
pub spec fn recounts_to(played: [Event], cohort: Cohort) -> Bool {
  shown(played, cohort, :installs) == cohort.installs
    and shown(played, cohort, :players) == cohort.installs
    and (every i, step in cohort.steps { shown(played, cohort, :reached(i)) == step.players })
    and (every day in cohort.days {
      shown_at(played, cohort, day.age, :players) == day.players
        and shown_at(played, cohort, day.age, :payers) == day.payers
        and shown_at(played, cohort, day.age, :cents) == day.cents
    })
    and if cohort.payers is some(payers) { shown(played, cohort, :payers) == payers }
}

pub spec fn shown(played: [Event], cohort: Cohort, figure: Figure) -> Int {
  answer(played, Question { figure, installed: cohort.date.day_number(), day: none })
}

pub spec fn shown_at(played: [Event], cohort: Cohort, age: Int, figure: Figure) -> Int {
  installed = cohort.date.day_number()
  answer(played, Question { figure, installed, day: installed + age })
}
