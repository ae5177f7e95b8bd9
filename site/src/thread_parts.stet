// Small pieces of a thread, which several views draw.
import avatar { Avatar }
import widgets/relative_time { RelativeTime }
import ../../src/rows { Status }

pub table status_label(status: Status) -> Str {
  :needs_staff   => "Needs staff"
  :needs_details => "Needs details"
  :replied       => "Staff replied"
  :closed        => "Closed"
}

table status_tone(status: Status) -> Literal {
  :needs_staff   => "primary"
  :needs_details => "warning"
  :replied       => "muted"
  :closed        => "success"
}

pub view StatusBadge(status: Status) {
  <span class="badge thread-status {status_tone(status)}">{status_label(status)}</span>
}

// Says who wrote something, and when. The children follow their name.
pub view Byline(name: Str, at: Moment, children: view()) {
  <div class="row byline">
    <Avatar name={name}/>
    <strong class="author">{name}</strong>
    children()
    <RelativeTime class="muted end" at={at} is_past={true}/>
  </div>
}
