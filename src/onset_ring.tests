type Step = push(u8) | spend(u8)

test "a ring agrees with a list that keeps every onset" (steps: List<Step>) {
  var ring = OnsetRing(), model = List<Onset?>()
  for step in steps {
    match step {
      :push(count) => for _ in 0..count % 40 {
        onset = Onset { time: model.size, peak: 1 }
        oldest = model.find_where(kept => kept is not none) else model.size
        has_room = model.size - oldest < 32
        expect ring.push(onset) == has_room
        if has_room { model.push(onset) }
      }
      :spend(stride) => for serial in 0..model.size by Int(stride % 4) + 1 {
        if model[serial].take() is not none { ring.spend(serial) }
      }
    }

    for serial, kept in model { expect ring.get(serial) == kept }
    expect ring.get(model.size) is none
    expect ring.oldest() == model.filter_map(kept => kept).first()
  }
}
