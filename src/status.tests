import server/scenarios
import ./school { after_the_sample, with_server }

with scenarios

test "a child whose items were all spoiled gets no standard score" {
  with_server(() => {
    done = after_the_sample().follow("s".repeat(12))
    expect done.json_at("scores")
      == `{"credited":0,"correct":0,"spoiled":12,"raw":0,"standard_score":null,"percentile":null}`
  })
}

test "three spoiled items withhold the standard score, and two don't" {
  with_server(() => {
    desk = after_the_sample()
    expect desk.follow("+s++s-s-").int_at("next.number") == 11

    done = desk.follow("-")
    expect done.int_at("floor.item") == 3 and done.int_at("ceiling.item") == 11
    expect done.json_at("scores")
      == `{"credited":2,"correct":3,"spoiled":3,"raw":5,"standard_score":null,"percentile":null}`

    mended = desk.correct(7, "correct")
    expect mended.int_at("scores.raw") == 6 and mended.int_at("scores.standard_score") == 85
  })
}
