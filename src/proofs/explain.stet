// Why an item's events hold each of its owners' whole history.
part of explain

proof fn history_is_kept(owner: Text, item: Item, book: Book, today: Date) {
  require owners_of(item).has(owner)
  claim past_of(book, today)
      .filter(event => owners_of(item).has(event.owner))
      .filter(event => event.owner == owner)
    == history_of(owner, book, today)

  narrower_filter_decides(
    past_of(book, today),
    event => owners_of(item).has(event.owner),
    event => event.owner == owner,
  )
}
