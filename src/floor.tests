import ./samples { ledger_of }

test "a canceled run logs the news that was waiting, but sends no section" {
  book = ledger_of([(100, 100)], [[(100, 100)]])
  with Inbox = Queue<News>.new(inbox_size), Links = LinkList(2) {
    var file = SaveFile.unwanted
    (outcome, _) = tasks.all(
      () => tasks.cancel_when(
        () => direct(book, 2, 1m, edit file),
        () => {
          _ = tasks.sleep(500ms)
          _ = queue.put(inbox, :report(0, :ready))
          _ = queue.put(inbox, :gone(1, :lost("it hung up")))
        },
      ),
      () => tasks.each_index(2, station => {
        expect errand_given.derive(station)
          .wait_until(1s, () => Links.state(station) is :asked(:hang_up))
        Links.set_state(station, :closed)
      }),
    )

    expect outcome.book.used == [0] and Links.next_instruction(0) is none
    expect Stderr.write.calls.size == 1
  }
}
