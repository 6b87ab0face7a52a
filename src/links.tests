// These let a test stand in for the tables' tasks.
pub fn put_news(take news: News) { _ = queue.put(inbox, news) }

pub fn close_when_hung_up_on(station: Size) {
  expect errand_given.derive(station).wait_until(1s, () => Links.state(station) is :asked(:hang_up))
  Links.set_state(station, :closed)
}
