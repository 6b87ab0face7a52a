import ./samples { ledger_of }

test "a canceled run logs the news that was waiting, but sends no section" {
  book = ledger_of([(100, 100)], [[(100, 100)]])
  with Outboxes = Mailroom { waiting: List.filled(2, Deque<Instruction>()) } {
    var file = SaveFile.unwanted
    outcome = Queue<News>.new(inbox_size).with_handle(inbox => {
      tasks.cancel_when(
        () => direct(book, 2, 1m, edit file, inbox),
        () => {
          _ = tasks.sleep(500ms)
          _ = queue.put(inbox, :report(0, :ready))
          _ = queue.put(inbox, :gone(1, :lost("it hung up")))
        },
      )
    })

    expect outcome.book.used == [0] and Outboxes.next(0) is none
    expect Outboxes.is_closed(0) and Outboxes.is_closed(1)
    expect Stderr.write.calls.size == 1
  }
}
