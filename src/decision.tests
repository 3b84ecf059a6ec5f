// The train is due out at 600 and may be held until 605. Each pair is a time and the minutes saved.
fn advice_for(options: [(Time, Int)], earliest: Time = 600) -> Plan {
  holds = options.map(((until, saved)) => Hold {
    until,
    purpose: :as_chosen,
    effects: [],
    balance: Balance { saved },
  })

  Decision.new(Stop { train: 0, call: 0 }, Window { planned: 600, earliest, limit: 5 }, holds)
    .advice()
}

test "a hold may reach the limit, but not pass it however much it would save" {
  expect advice_for([(605, 1)]) == :hold(605)
  expect advice_for([(603, 1), (606, 1_000_000)]) == :hold(603)
}

test "a train that's late itself has that much less to give" {
  expect advice_for([(608, 1000)], earliest: 607) == :go
}

test "the best hold is chosen, and a tie goes to leaving sooner" {
  expect advice_for([(601, 5), (602, 9), (603, 7)]) == :hold(602)
  expect advice_for([(601, 9), (602, 9)]) == :hold(601)
  expect advice_for([(601, 0)]) == :go and advice_for([]) == :go
}
