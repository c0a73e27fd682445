// What it means for a recount to be right. Only claims use this.
part of recount

// Names one figure of a recount. Cohorts and files go by their days.
type Cell =
  | installs(Int)
  | payers(Int)
  | reached(cohort: Int, step: Int)
  | at_age(cohort: Int, age: Int, ActivityField)
  | news(file: Int, day: Int, ActivityField)
  | lines(file: Int, Label)
  | late_uploads(file: Int)

type ActivityField = installs | players | sessions | payers | purchases | cents

// Every figure is the one that a dashboard should show. One that's left out counts as 0.
pub spec fn is_right(counted: Recount, lines: [Delivery]) -> Bool {
  every cell: Cell { counted.holds(cell) == correct(lines, cell) }
}

spec fn correct(lines: [Delivery], cell: Cell) -> Int {
  played = without_duplicates(lines)
  match cell {
    :installs(installed) => answer(played, Question { metric: :installs, installed, day: none })
    :payers(installed) => answer(played, Question { metric: :payers, installed, day: none })
    :reached(installed, step) =>
      answer(played, Question { metric: :reached(step), installed, day: none })
    :at_age(installed, age, field) =>
      answer(played, Question { metric: field.metric(), installed, day: installed + age })
    :news(file, day, field) => {
      question = Question { metric: field.metric(), installed: none, day }
      answer(without_duplicates(loaded(lines, file)), question)
        - answer(without_duplicates(loaded(lines, file - 1)), question)
    }
    :lines(file, label) => in_file(lines, file).count(line => line.label == label)
    :late_uploads(file) => late_uploads(in_file(lines, file))
  }
}

spec fn Recount.holds(self, cell: Cell) -> Int {
  match cell {
    :installs(cohort) => @cohorts.get(cohort)?.installs else 0
    :payers(cohort) => @cohorts.get(cohort)?.payers else 0
    :reached(cohort, step) => @cohorts.get(cohort)?.by_step.get(step) else 0
    :at_age(cohort, age, field) => field.of(@cohorts.get(cohort)?.by_age.get(age) else Activity {})
    :news(file, day, field) => field.of(@files.get(file)?.news.get(day) else Activity {})
    :lines(file, :on_time) => @files.get(file)?.on_time else 0
    :lines(file, :late) => @files.get(file)?.late else 0
    :lines(file, :duplicate) => @files.get(file)?.duplicates else 0
    :late_uploads(file) => @files.get(file)?.late_uploads else 0
  }
}

spec fn ActivityField.metric(self) -> Metric {
  match self {
    :installs => :installs
    :players => :players
    :sessions => :sessions
    :payers => :payers
    :purchases => :purchases
    :cents => :cents
  }
}

spec fn ActivityField.of(self, activity: Activity) -> Int {
  match self {
    :installs => activity.installs
    :players => activity.players
    :sessions => activity.sessions
    :payers => activity.payers
    :purchases => activity.purchases
    :cents => activity.cents
  }
}
