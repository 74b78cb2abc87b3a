// The proof that coming and going never take more slots than the room has. Nothing here runs.
part of room

// A player who comes back takes the slot that was kept for them. Anyone else takes a new one.
proof fn entering_takes_one_slot(here: [Text], seated: [Text], name: Text) {
  claim if has_no_repeats(seated) and not here.has(name) {
    slots_taken(here + [name], seated) == slots_taken(here, seated) + Int(not seated.has(name))
  }

  if seated.size > 0 {
    entering_takes_one_slot(here, seated[..seated.size - 1], name)
  }
}

proof fn leaving_takes_no_slot(here: [Text], seated: [Text], name: Text) {
  claim if has_no_repeats(seated) {
    slots_taken(here.filter(other => other != name), seated) <= slots_taken(here, seated)
  }

  // Coming back would undo it, and that frees no slot.
  rest = here.filter(other => other != name)
  if here.has(name) { entering_takes_one_slot(rest, seated, name) }
}
