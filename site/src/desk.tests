import ./rules/helpers { report_of }

type Name = first | second | third
type Step = example(Example) | paste(Name) | change | bring_back

// The model knows a table by its title, and is told whether it's a person's own.
data Known { title: Text, is_own: Bool }

test "the kept table is always the last of a person's own that was replaced" (steps: List<Step>) {
  var desk = Desk { report: Example.landings.report() }
  var open = Known { title: desk.report.title, is_own: false }, kept: Known? = none
  for step in steps.first_items(12) {
    var next: Known? = none
    match step {
      :example(example) => {
        desk.open(example.report())
        next = Known { title: example.title, is_own: false }
      }
      :paste(name) => {
        desk.open(Report { ..report_of("Hull|1"), title: name.name })
        next = Known { title: name.name, is_own: true }
      }
      :change => {
        desk.report.title += "+"
        open = Known { title: open.title + "+", is_own: true }
      }
      :bring_back => {
        desk.bring_back()
        next = kept.take()
      }
    }

    if next is some(it) and it != open {
      if open.is_own { kept = open }
      open = it
    }

    expect desk.report.title == open.title and desk.replaced?.title == kept?.title
  }
}

test "an example that an earlier version saved is still an example" {
  var desk = Desk { report: Report { ..Example.budget.report(), decimal_mark_by: :page } }
  desk.open(report_of("Hull|1"))
  expect desk.replaced is none
}
