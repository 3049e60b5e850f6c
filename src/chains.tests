fn docket(text: Str) -> Docket { dockets.read(text) else panic("that's a docket") }

fn moves_to(to: Docket) -> Next {
  date = Date.of(1995, 3, 1) else panic("that's a date")
  :moves(records.Move { kind: :transferred, date, to: :docket(to) })
}

type Node = Int where 0 <= it <= 5

// Docket n moves to `targets[n]`, stays if that's none, and is unknown if it's past the end.
test "a chain matches a walk that counts its visits" (targets: List<Node?>, start: Node) {
  var visited = List<Docket>(), at = start
  var expected: End? = none
  while expected is none {
    if visited.has(:mdl(at)) {
      expected = :cycle(:mdl(at))
    } else if at >= targets.size {
      expected = :unresolved(:no_records(:mdl(at), :unknown))
    } else {
      visited.push(:mdl(at))
      if targets[at] is some(target) { at = target } else { expected = :current(:mdl(at)) }
    }
  }

  chain = follow(:mdl(start), asked => {
    :mdl(node) = asked else panic("only MDLs are named")
    if node >= targets.size { return :missed(:unknown) }
    next: Next = if targets[node] is some(target) { moves_to(:mdl(target)) } else { :stays }
    :found(Stop { docket: asked, next })
  })

  expect chain.stops.map(stop => stop.docket) == visited and chain.end == expected
}

test "a docket isn't visited again under a shorter name" {
  full = docket("nysd 1:94-cv-12")
  stop = Stop { docket: full, next: moves_to(docket("nysd 94-12")) }
  chain = follow(docket("nysd 94-cv-12"), _ => :found(stop))
  expect chain.stops == [stop] and chain.end == :cycle(full)
}

test "another docket's records aren't believed" {
  chain = follow(:mdl(1), _ => :found(Stop { docket: :mdl(2), next: :stays }))
  expect chain.stops.is_empty()
  expect chain.end == :unresolved(:wrong_docket(asked: :mdl(1), answered: :mdl(2)))
}
