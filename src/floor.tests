import ./samples { ledger_of }

test "a canceled run logs the news that was waiting, but sends no section" {
  book = ledger_of([(100, 100)], [[(100, 100)]])
  with Inbox = links.new_inbox(), Links = links.LinkList(2) {
    var file = SaveFile.unwanted
    (outcome, _) = tasks.all(
      () => tasks.cancel_when(
        () => direct(book, 2, 1m, edit file),
        () => {
          _ = tasks.sleep(500ms)
          links.put_news(:report(0, :ready))
          links.put_news(:gone(1, :lost("it hung up")))
        },
      ),
      () => tasks.each_index(2, station => links.close_when_hung_up_on(station)),
    )

    expect outcome.book.used == [0] and Links.next_instruction(0) is none
    expect Stderr.write.calls.size == 1
  }
}
