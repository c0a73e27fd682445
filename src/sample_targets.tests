// Targets files for the tests.

// The JSON object that has these fields. An empty one is left out.
fn object_of(fields: [Str]) -> Text {
  "\{" + fields.filter(field => not field.is_empty()).join(", ") + "}"
}

// Targets whose only cohort installs on 2027-01-04. `fields` are the rest of the cohort's, and
// `others` are the targets' own, such as the noise.
pub fn one_cohort(installs: Int, fields: Str = "", others: Str = "") -> Text {
  cohort = object_of(["\"installs\": {installs}", fields])
  object_of(["\"cohorts\": \{\"2027-01-04\": {cohort}}", others])
}

// A cohort's field, for spending on just one day.
pub fn spent_on(day: Str, payers: Int, cents: Int) -> Text {
  "\"spending\": \{\"{day}\": \{\"payers\": {payers}, \"cents\": {cents}}}"
}

// The targets' field for the lowest price, which needn't be a valid one.
pub fn lowest_price<T: Shown>(cents: T) -> Text { "\"min_purchase_cents\": {cents}" }
