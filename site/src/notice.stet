// What the page is saying about a hint or a turn. A new notice takes the place of the last.

pub table Topic | duration: Duration {
  hint          | 3s
  refusal       | 5s
}

pub data Notice { topic: Topic, text: Text }

pub var current: Notice? = none

pub action show(topic: Topic, text: Text) {
  restart if running

  @current = Notice { topic, text }
  await sleep(topic.duration)
  @current = none
}

pub fn dismiss() {
  show.stop()
  @current = none
}

// A refusal's advice is out of date at the next command, but a hint's notice stays for its time.
pub fn dismiss_refusal() {
  if @current?.topic == :refusal { dismiss() }
}
