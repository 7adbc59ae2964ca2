// Reads what's in a reply.
import server/scenarios { Reply }

// The path of each item in one of a reply's lists. `list` is empty if the whole reply is the list.
pub fn items(reply: Reply, list: Str) -> List<Text> {
  prefix = if list.is_empty() { "" } else { "{list}." }
  List.filled_by(reply.int_at("{prefix}size"), i => "{prefix}{i}")
}

// One field of each item.
pub fn ints(reply: Reply, list: Str, field: Str) -> List<Int> {
  items(reply, list).map(item => reply.int_at("{item}.{field}"))
}

pub fn texts(reply: Reply, list: Str, field: Str) -> List<Text> {
  items(reply, list).map(item => reply.text_at("{item}.{field}"))
}

// Several fields of each item, with spaces between.
pub fn rows(reply: Reply, list: Str, fields: [Str]) -> List<Text> {
  items(reply, list).map(item => {
    fields.map(field => reply.json_at("{item}.{field}").replace(`"`, "")).join(" ")
  })
}

pub fn refusal(reply: Reply) -> Text { "{reply.status()} {reply.text_at("code")}" }

// The path by which to ask for one of a reply's `stays`.
pub fn stay_in(reply: Reply, at: Int = 0) -> Text { "/stays/{reply.int_at("stays.{at}.id")}" }

// The ids of the stays that a reply says have moved.
pub fn moved(reply: Reply) -> List<Int> { ints(reply, "moved", "stay") }

// Each of a reply's `moved`, as its guest and then its changes of pitch.
pub fn whom_to_tell(reply: Reply) -> List<Text> {
  items(reply, "moved").map(stay => {
    changes = items(reply, "{stay}.pitch_changes").map(change => {
      day = reply.text_at("{change}.date").last_bytes(2).to_int() else panic("a date has a day")
      "{reply.int_at("{change}.from")} to {reply.int_at("{change}.to")} on {day}"
    })

    "{reply.text_at("{stay}.guest")}: {changes.join(", ")}"
  })
}
