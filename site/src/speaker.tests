// These use the real speaker. A page that's being unloaded pauses, and can't reach a test's fake
// then.
import test_tabs { css, open_tab, wait }

with test_tabs

test "reloading in the middle of a listen starts afresh" {
  tab = open_tab("/")
  tab.click("Play")
  wait(200ms)
  tab.type("Volume", "20")
  tab.reload()
  expect tab.is_visible("Play")
}

test "nothing that's pressed or typed at random breaks the page" {
  set_time_limit(120s)
  tab = open_tab("/")
  tab.set_frame_rate(10)
  tab.run_random_steps(150)
  expect tab.texts(css("h1")) == ["The Sound of Doubling"]
}
