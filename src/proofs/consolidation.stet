// Shows that a best price can be traded at the hosts that the view names.

part of consolidation

proof fn best_is_tradable(best: Best, side: Side, replies: [Reply], view: Nbbo, max_age: Duration) {
  spec entries = fresh_entries(replies, side, view.as_of, max_age)

  require book.is_best(best, side, entries) and best.size > 0
  require every reply in replies {
    is_named(reply.venue, view.on_backup) == is_on_backup(reply, view.as_of, max_age)
  }

  claim is_tradable(best, side, replies, view, max_age)

  // The quote that counts is the one at the host that the view names.
  prove every reply in replies {
    if counted_quote(reply, view.as_of, max_age) is some(quote) {
      credited_quote(reply, view) == quote
    }
  }

  prove every venue in best.venues {
    any entry in entries { entry.venue == venue and entry.price == best.price }
  }

  prove every entry in entries {
    any reply in replies { fresh_entry(reply, side, view.as_of, max_age) == entry }
  }
}
