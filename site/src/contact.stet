// Whether the page is hearing from the server. If it isn't, someone may have added a note that it
// doesn't show, so no screen may say that a job is briefed.
import notices
import tab

// A pulse comes every two seconds. This leaves room for a slow connection.
const longest_silence = 10s

var has_heard_lately = true

// Stet's notice comes sooner when requests fail. But it can be dismissed, and it's late if the line
// just goes silent.
pub live is_in_touch =
  @has_heard_lately and not notices.all.any(notice => notice.kind is :out_of_date)

// `pulse` is a query's result that changes each time that the server is heard from.
pub view Listener(pulse: Moment) {
  task listen {
    restart on pulse

    @has_heard_lately = tab.visible
    await sleep(longest_silence)
    @has_heard_lately = false
  }
}

// A hidden tab hears nothing, and a phone may also have stopped the timer above.
task forget_while_hidden {
  run while not tab.visible

  @has_heard_lately = false
}
