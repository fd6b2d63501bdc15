// A dash by itself before a balance may be an empty column, or it may be a minus.
import ../helpers { outline, table_of }

const overdrawn = """
  Opening balance - 100.00
  13 Mar 2026 CAFE 3.00 - 103.00
  14 Mar 2026 GROCER 20.00 - 123.00
  """

const question = "question: What does a dash before a balance mean on statement A?"

test "an overdraft whose minus stands by itself isn't verified as savings" {
  expect table_of([overdrawn])
    == ["2026-03-13 CAFE 3.00 103.00 question A2", "2026-03-14 GROCER 20.00 123.00 question A3"]
  expect outline([overdrawn]) == ["{question} at A1"]
}
