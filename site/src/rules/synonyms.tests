import ../log/example_logs { log_of }
import ./setup { Setup }

// Each ending has one case. They all close, follow Intake and never meet, so they look alike.
fn suggested(endings: [Text]) -> List<List<Text>> {
  text = endings.map(name => "{name},Intake,2026-03-01\n{name},{name},2026-03-02\n").join("")
  found = study.of(log_of(text), Setup {})
  suggest(found).map(pair => [found.name(pair.from), found.name(pair.into)].sorted())
}

const reasons = ["upheld", "no", "jurisdiction", "in", "error", "2", "résolu"]
type Reason = Int where 0 <= it < reasons.size

test "Closed with more words is in no suggestion, and other endings still are" (
  reason: Reason,
  more: List<Reason>,
  place: Bool,
) {
  first = each("Closed", "CLOSED", "[closed]")
  gap = each(" ", " - ", "_", ": ", "—", "\u{a0}")
  outcome = first + ([reason] + more).map(word => gap + reasons[word]).join("")
  others: List<Text> = ["Closed", "Resolved"]
  expect suggested(if place { [outcome] + others } else { others + [outcome] }) == [others]
}
