// The logbook, for the whole harbor or for one mooring or part.
import icons { Icon }
import locale
import ../../src/logbook { Line, Lines }
import ./layout { Shell }

const recent_lines = 5

view LogbookScreen(about: Text? = none, before: Text? = none) at "/logbook" in Shell {
  live lines = await Server.logbook.lines(about, before)

  <title>"Logbook"</title>
  <header>
    <hgroup>
      <h1>"Logbook"</h1><p>"Who did what, newest first. Nothing here is ever changed."</p>
    </hgroup>
    if about is not none or before is not none {
      <a class="button" href="/logbook">"Latest in the whole harbor"</a>
    }
  </header>
  <LogLines lines={@lines} about={about}/>
}

// The last few lines about a mooring or a part.
pub view History(lines: Lines, about: Text) {
  <section>
    <header>
      <h2>"History"</h2>
      if lines.items.size > recent_lines { <a href="/logbook?about={about}">"All entries"</a> }
    </header>
    <ol class="log">
      for line in lines.items[..min(recent_lines, lines.items.size)] { <LogLine line={line}/> }
    </ol>
  </section>
}

view LogLines(lines: Lines, about: Text?) {
  if lines.items.is_empty() { <p class="empty">"Nothing has been logged yet."</p> }
  <ol class="log">
    for line in lines.items { <LogLine line={line}/> }
  </ol>
  if lines.next is some(next) {
    if about is some(subject) {
      <a href="/logbook?about={subject}&before={next}">"Older entries"</a>
    } else {
      <a href="/logbook?before={next}">"Older entries"</a>
    }
  }
}

view LogLine(line: Line) {
  <li>
    <Icon
      name={match line.topic {
        :plan => icons.clipboard_list
        :reading => icons.ruler
        :move => icons.arrow_left_right
        :lift => icons.anchor
      }}
    />
    <p><strong>{line.author}</strong>" {line.text}."</p>
    <small>{locale.date_time(line.at)}</small>
  </li>
}
