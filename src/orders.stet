// The air that a trough was ordered over time, which is handed out as a history is replayed.
import ./air { Setting }
import ./command { Command }

data Span { setting: Setting, from: Moment, until: Moment }

// The spans stay in the order that they ran. So if the clock was set back, the air of the time that
// it went over again still counts, and comes after all that ran before.
pub type Orders { spans: Deque<Span>, pub readonly known_from: Moment? }

// `commands` are in the order that they were given. Each one's warm air lasts until it runs out or
// is replaced, and its fan until it's replaced.
pub fn Orders.new(commands: [Command]) -> Orders {
  var spans = Deque<Span>()
  for index, command in commands {
    Command { setting, valid_until, .. } = command
    replaced_at = commands.get(index + 1)?.given_at() else (valid_until + forever)
    for span in [
      Span { setting, from: command.given_at(), until: min(valid_until, replaced_at) },
      Span { setting: Setting { fan: setting.fan }, from: valid_until, until: replaced_at },
    ] {
      if span.from < span.until { spans.push_back(span) }
    }
  }

  Orders { known_from: spans.first()?.from, spans }
}

// Takes the next setting that ran before `end`, and how long it ran.
pub fn Orders.take_before(edit self, end: Moment) -> (Setting, Duration)? {
  while @spans.first() is some(spent) and spent.from == spent.until and spent.until < end {
    @spans.pop_front()
  }

  edit span = @spans.first() else return none
  if span.from >= end { return none }
  until = min(span.until, end)
  (span.setting, until - replace(edit span.from, until))
}
