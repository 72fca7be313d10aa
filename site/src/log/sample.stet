// An invented log, so that the page has something to show before anything is pasted. It has the
// faults of a real one: two offices that use different words, loops, ties and open cases.
import random
import time
import ./timestamps { day }

const case_count = 160
const first_day = time.Date { year: 2026, month: 9, day: 1 }
const days_logged = 105
const steady_carriers = ["Northline", "Tessel Mobile", "Brightmoor"]
const categories = ["Billing", "Outage", "Contract", "Coverage"]

pub const text: Text = generate()

// A status, and the usual number of days before the next one. Zero makes a tie.
type Leg = (Text, F64)

fn generate() -> Text {
  var rng = random.new(11), rows = List<(Int, Text)>()

  // The other fields have their own numbers, so that changing them changes no case's days.
  var field_rng = random.new(7)
  for number in 0..case_count {
    var at = office_hours(number * days_logged * day / case_count, edit rng)
    legs = story(edit rng)
    others = other_fields(legs, edit field_rng)
    for (status, usual_days) in legs {
      if at >= days_logged * day { break }

      // Going in at the front lists tied rows backward, as an export that's newest first does.
      rows.insert(0, (at, "TC-{4100 + number},{status},{written(at)},{others}"))
      if usual_days > 0.0 { at = later(at, usual_days, edit rng) }
    }
  }

  "Case,Status,Time,Carrier,Category\n" + rows.sorted_by(row => row.0).map(row => row.1).join("\n")
}

fn story(edit rng: random.Rng) -> List<Leg> {
  intake = if rng.chance(0.2) { "Received" } else { "Intake" }
  carrier = if rng.chance(0.2) { "Sent to carrier" } else { "With carrier" }
  var legs: List<Leg> = [(intake, if rng.chance(0.08) { 0.0 } else { 3.0 })]
  if rng.chance(0.07) { return legs + [("Decision", 0.0)] }

  legs.push((carrier, 7.0))
  if rng.chance(0.12) { legs.extend([(intake, 3.0), (carrier, 7.0)]) }
  var odds = 0.27
  while rng.chance(odds) {
    legs.push(("Needs info", 7.0))
    if rng.chance(0.15) { return legs + [("Withdrawn", 0.0)] }
    legs.push((carrier, 5.0))
    odds = 0.45
  }

  if rng.chance(0.13) { legs.push(("Escalated", 16.0)) }
  legs + [("Decision", 0.0)]
}

// Vela has most of the cases that are escalated or keep needing more information.
fn other_fields(legs: [Leg], edit rng: random.Rng) -> Text {
  is_troubled =
    legs.any(leg => leg.0 == "Escalated") or legs.count(leg => leg.0 == "Needs info") > 1
  carrier = if rng.chance(if is_troubled { 0.75 } else { 0.05 }) {
    "Vela"
  } else {
    steady_carriers[rng.below(steady_carriers.size)]
  }

  "{carrier},{categories[rng.below(categories.size)]}"
}

fn later(at: Int, usual_days: F64, edit rng: random.Rng) -> Int {
  days = (usual_days * (0.4 + 1.2 * rng.float())).round().to_int_clamped(1, days_logged)
  office_hours(at + days * day, edit rng)
}

// Some minute between nine and five on the same day.
fn office_hours(at: Int, edit rng: random.Rng) -> Int {
  at / day * day + (9 * 60 + rng.below(8 * 60)) * 60_000
}

fn written(at: Int) -> Text {
  time.format(first_day.start_of_day() + Duration.from_ms(at)).first_bytes(16).replace("T", " ")
}
