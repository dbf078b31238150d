import ./curves
import ./examples { curve_file, tools }

fn verdict_of(tool: Str, torque: Int, angle: Int) -> Verdict {
  judge(curves.parse(curve_file(1, tool, torque, angle)), tools()).verdict
}

test "the limits themselves pass" {
  expect verdict_of("A", each(2400, 2600), each(8000, 10000)) == :pass
}

test "one hundredth outside either window fails" {
  expect verdict_of("A", each(2399, 2601), 9000) == :failed
  expect verdict_of("A", 2500, each(7999, 10001)) == :failed
}

test "each tool has its own windows, which may be negative or a single value" {
  expect verdict_of("B", -500, 0) == :pass
  expect verdict_of("B", each(2500, 500, -501, Int.min_value(), Int.max_value()), 9000) == :failed
}

expect verdict_of("a", 2500, 9000) fails UnknownTool { tool: "a" }
expect json.decode<Window>(`{"min": 2, "max": 1}`) fails json.Error { .. }
