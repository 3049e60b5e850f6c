fn answer_for(docket: Docket) -> Answer { :found(chains.Stop { docket, next: :stays }) }

type Few = Int where 1 <= it <= 5

test "a docket is fetched just when it isn't among the latest ones" (
  limit: Few,
  serials: List<Few>,
) {
  var recent = Recent.new(limit), latest = List<Int>()
  for serial in serials {
    var was_fetched = false
    answer = recent.look_up(:mdl(serial), docket => {
      was_fetched = true
      answer_for(docket)
    })

    expect answer == answer_for(:mdl(serial))
    expect was_fetched == not latest.last_items(limit).has(serial)

    latest.retain(other => other != serial)
    latest.push(serial)
  }
}

test "an unknown docket is remembered, and a fault isn't" {
  var recent = Recent.new(9)
  _ = recent.look_up(:mdl(1), _ => :missed(:unknown))
  _ = recent.look_up(:mdl(2), _ => :missed(:unavailable("down")))
  _ = recent.look_up(:mdl(3), _ => :missed(:unreadable("cut off")))

  expect recent.look_up(:mdl(1), answer_for) == :missed(:unknown)
  expect recent.look_up(:mdl(each(2, 3)), answer_for) is :found(_)
}
