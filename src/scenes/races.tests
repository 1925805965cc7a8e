// Edits that are sent at once happen one after another.
import tasks
import server/scenarios
import ./stage { add_sample, send, with_server }

with scenarios

test "an executive's cut and a manager's raise, sent at once, happen one after the other" {
  with_server(() => {
    add_sample()
    replies = simulate(
      only: [],
      () => tasks.all(
        () => send("ann", "SET emea * year 1500"),
        () => send("bo", "SET emea/uk travel mar 700"),
      ),
    )

    (year, march) = if replies == ("OK 4", "OK 5") {
      ("2137.50", "700.00")
    } else {
      ("1500.00", "350.00")
    }

    expect replies is ("OK 4", "OK 5") | ("OK 5", "OK 4")
    expect send("cy", "TABLE emea * year").contains(" year {year}")
    expect send("cy", "TABLE emea/uk travel mar").contains(" mar {march}")
  })
}

test "a hold and a cut that are sent at once never move the figure after it's held" {
  with_server(() => {
    add_sample()
    replies = simulate(
      only: [],
      () => tasks.all(
        () => send("ann", "SET emea * year 1200"),
        () => send("bo", "HOLD emea/uk * year"),
      ),
    )

    expect replies is ("OK 4", "OK 5") | ("OK 5", "OK 4")
    uk = if replies.1 == "OK 4" { "1200.00" } else { "600.00" }
    expect send("cy", "TABLE emea/uk * year") == "TABLE 5 1\nCELL emea/uk * year {uk} held"
  })
}
