// What has been done, newest first.
import locale
import ../../src/log { Line }
import ./layout { Shell }

view LogScreen(before: Text? = none) at "/log" in Shell {
  live page = await Server.log.page(before)

  <title>"Log"</title>
  <hgroup><h1>"Log"</h1><p>"Who knew what, and when. Nothing here can be changed."</p></hgroup>
  if @page.lines.is_empty() { <p class="empty">"Nothing has happened yet."</p> }
  <ul class="list log">
    for line in @page.lines { <LogLine line={line}/> }
  </ul>
  <nav class="row">
    if before is not none { <a href="/log">"Newest"</a> }
    if @page.next is some(next) { <a class="end" href="/log?before={next}">"Older"</a> }
  </nav>
}

view LogLine(line: Line) {
  <li>
    <div>
      <p>
        <strong>"{line.person} "</strong>
        match line.subject {
          :wall => "{line.deed}"
          :note(id) => <a href="/notes/{id}">{line.deed}</a>
          :job(id) => <a href="/jobs/{id}">{line.deed}</a>
        }
      </p>
      <small>"{line.wall} · {locale.date_time(line.at)}"</small>
    </div>
  </li>
}
