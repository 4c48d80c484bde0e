// The days on which a note's rulings support it. The note is about the time from when the last of
// them starts, and on any day of that time that isn't supported, it's unsafe.
part of advice

// A note that rests on nothing isn't supported.
pub spec fn all_stand(book: Casebook, ids: [Text], day: Date) -> Bool {
  ids.size > 0 and (every id in ids { stands(book.standing, id, day) })
}

// One of these rulings only starts after this day.
pub spec fn any_yet_to_start(book: Casebook, ids: [Text], day: Date) -> Bool {
  any id in ids { book.rulings.get(id) is some(ruling) and day < ruling.starts }
}

spec fn have_started(book: Casebook, ids: [Text], day: Date) -> Bool {
  every id in ids { book.rulings.get(id) is some(it) and it.starts <= day }
}

spec fn is_unsafe(book: Casebook, ids: [Text], day: Date) -> Bool {
  have_started(book, ids, day) and not all_stand(book, ids, day)
}

// The days on which every one of these rulings stands.
pub fn support(book: Casebook, ids: [Text]) -> Days {
  claim every day: Date { result.has(day) == all_stand(book, ids, day) }

  first = ids.first() else return Days.empty()
  var shared = book.days_standing(first)
  for id in ids { shared = shared.shared_with(book.days_standing(id)) }
  shared
}

fn all_started(book: Casebook, ids: [Text]) -> Days {
  claim every day: Date { result.has(day) == have_started(book, ids, day) }

  var started = Days.always()
  for done, id in ids {
    invariant every day: Date { started.has(day) == have_started(book, ids[..done], day) }

    ruling = book.rulings.get(id) else return Days.empty()
    started = started.shared_with(Days.since(ruling.starts))
  }

  started
}

fn unsafe_days(book: Casebook, ids: [Text]) -> Days {
  claim every day: Date { result.has(day) == is_unsafe(book, ids, day) }

  all_started(book, ids).without(support(book, ids))
}
