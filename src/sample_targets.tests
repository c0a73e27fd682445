// Targets files for the tests.
import json

// The JSON object that has these fields. An empty one is left out.
fn object_of(fields: [Str]) -> Text {
  "\{" + fields.filter(field => not field.is_empty()).join(", ") + "}"
}

// Targets whose only cohort installs on 2027-01-04. `fields` are the rest of the cohort's, and
// `others` are the targets' own, such as the noise.
pub fn one_cohort(installs: Int, fields: Str = "", others: Str = "") -> Text {
  cohort = object_of(["\"installs\": {installs}", fields])
  object_of(["\"cohorts\": \{\"2027-01-04\": {cohort}}", others])
}

// A cohort's field, for spending on just one day.
pub fn spent_on(day: Str, payers: Int, cents: Int) -> Text {
  "\"spending\": \{\"{day}\": \{\"payers\": {payers}, \"cents\": {cents}}}"
}

// The targets' field for the lowest price, which needn't be a valid one.
pub fn lowest_price<T: Shown>(cents: T) -> Text { "\"min_purchase_cents\": {cents}" }

// Three players, of whom one pays on D1.
pub fn three_players(cents: Int, others: Str = "") -> Text {
  one_cohort(3, `"returning": {"D1": 2}, ` + spent_on("D1", 1, cents), others)
}

pub const small = three_players(cents: 499)

// Nobody returns, so `daily` has just one row.
pub const one_day = one_cohort(10, spent_on("D0", 2, 500))

// It has a little of everything that adds to the size.
pub const size_50 = one_cohort(
  10,
  `"returning": {"D1": 4}, "tutorial": {"move": 7}, ` + spent_on("D1", 2, 500),
  `"tutorial_steps": ["move"], "duplicates": 3, "late_uploads": 2`,
)

// Its size is 12,884,901,885.
pub const huge = one_cohort(4_294_967_295)

// Each cohort has one contradiction.
pub const contradictory = `
  {"cohorts": {
    "2027-01-05": {"installs": 3, "payers": 1},
    "2027-01-04": {"installs": 3, "returning": {"D1": 4}}}}
  `

const twelve_players = `
  "returning": {"D1": 5, "D3": 2},
  "tutorial": {"move": 9, "finish": 4},
  "spending": {"D0": {"payers": 2, "cents": 1410}, "D1": {"payers": 2, "cents": 998}}
  `

// These two have the same players. Only in `noisy` does a dashboard's mistake change any figure.
pub const quiet = one_cohort(12, twelve_players, `"tutorial_steps": ["move", "finish"]`)

pub const noisy = one_cohort(
  12,
  twelve_players,
  `"tutorial_steps": ["move", "finish"], "duplicates": 8, "late_uploads": 4, "max_days_late": 2`,
)

// The figures of examples/launch.json, under a lowest price.
pub fn launch(min_price: Int) -> Text {
  fields = `
    "seed": 7,
    "tutorial_steps": ["move", "first_battle", "finish"],
    "cohorts": {
      "2027-01-04": {
        "installs": 1000,
        "returning": {"D1": 410, "D2": 300, "D7": 150},
        "tutorial": {"move": 950, "first_battle": 800, "finish": 620},
        "spending": {"D0": {"payers": 18, "cents": 8982}, "D7": {"payers": 9, "cents": 12491}},
        "payers": 22
      },
      "2027-01-05": {
        "installs": 800,
        "returning": {"D1": 300, "D7": 96},
        "tutorial": {"move": 770, "first_battle": 600, "finish": 480},
        "spending": {"D1": {"payers": 12, "cents": 5988}}
      }
    },
    "duplicates": 120,
    "late_uploads": 60,
    "max_days_late": 3
    `
  object_of([fields, lowest_price(min_price)])
}

// A cohort that states D0, rightly or not, and of whom 41 return on D1.
pub fn with_d0(installs: Int, d0: Int, late_uploads: Int) -> Text {
  one_cohort(
    installs,
    "\"returning\": \{\"D0\": {d0}, \"D1\": 41}",
    "\"late_uploads\": {late_uploads}",
  )
}

// Three players install on `date`, and two of them reach every step.
pub fn with_steps(names: [Text], date: Str = "2027-01-04", others: Str = "") -> Text {
  steps = names.map(name => json.encode(name))
  reached = steps.map(step => "{step}: 2").join(", ")
  object_of([
    "\"tutorial_steps\": [{steps.join(", ")}]",
    "\"cohorts\": \{\"{date}\": \{\"installs\": 3, \"tutorial\": \{{reached}}}}",
    others,
  ])
}

// One cohort is empty, and in the other just one player in 800 reaches a step.
pub const thin_funnel = `
  {"tutorial_steps": ["move", "aim, fire", "finish"], "cohorts": {
    "2027-01-03": {"installs": 0, "tutorial": {"move": 0, "aim, fire": 0, "finish": 0}},
    "2027-01-04": {"installs": 800, "tutorial": {"move": 1, "aim, fire": 0, "finish": 0}}}}
  `
