import ./helpers/samples { records_of }
import ./ledger { liters_text }

fn line_for(troubles: [(Room, Int, Int)], valve: Valve) -> Text? {
  after_storm(records_of(troubles), [valve; room_count])?.sentence()
}

test "the verdict follows the hours, while the oil prints as no more than 299.7 L" {
  oil = each(0, 299_649, untouched.oil(), 299_749)
  expect verdict(0, oil).starts_with("Nobody") and verdict(1, oil).starts_with("Well")
  expect verdict(1500, oil).starts_with("Much")
  expect verdict(422, oil).starts_with("Well") and verdict(423, oil).starts_with("Much")
  expect verdict(2112, oil).starts_with("Much") and verdict(2113, oil).starts_with("A hard week")
  expect verdict(untouched.total().uncomfortable_ticks(), oil).starts_with("A hard week")
}

test "from where the oil prints as 299.8 L, just the two middle verdicts give way" {
  expect liters_text(299_749) == "299.7 L" and liters_text(299_750) == "299.8 L"
  oil = each(299_750, 1_000_000)
  expect verdict(0, oil).starts_with("Nobody") and verdict(2113, oil).starts_with("A hard week")
  expect verdict(each(1, 422, 423, 2112), oil).starts_with("More comfortable, but")
}

test "cold and hot hours count together, but only the greater kind is given" {
  expect line_for([(0, 50, 0), (7, 20, 31)], 1)
    == "Worst was 108, too hot for 3.1 hours. Try turning its valve down."
}

test "a room that was as long cold as hot was too cold" {
  expect line_for([(2, 15, 15)], 8)
    == "Worst was 103, too cold for 1.5 hours. Try opening its valve."
}

test "one uncomfortable tick is enough for advice" {
  expect line_for([], 5) is none
  expect line_for([(11, 0, 1)], 0) == "Worst was 112, too hot for 0.1 hours. Its valve is now shut."
}
