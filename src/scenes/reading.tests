// Reads what's in a reply.
import server/scenarios { Reply }

// Each object in one of a reply's lists, as these fields with spaces between.
pub fn rows(reply: Reply, list: Str, fields: [Str]) -> List<Text> {
  List.filled_by(reply.int_at("{list}.size"), i => {
    fields.map(field => reply.json_at("{list}.{i}.{field}").replace(`"`, "")).join(" ")
  })
}

pub fn refusal(reply: Reply) -> Text { "{reply.status()} {reply.text_at("code")}" }

// The ids of the stays that a reply says have moved.
pub fn moved(reply: Reply) -> List<Int> {
  List.filled_by(reply.int_at("moved.size"), i => reply.int_at("moved.{i}.stay"))
}

// Each of a reply's `moved`, as its guest and then its changes of pitch.
pub fn whom_to_tell(reply: Reply) -> List<Text> {
  List.filled_by(reply.int_at("moved.size"), i => {
    changes = List.filled_by(reply.int_at("moved.{i}.pitch_changes.size"), j => {
      change = "moved.{i}.pitch_changes.{j}"
      day = reply.text_at("{change}.date").last_bytes(2).to_int() else panic("a date has a day")
      "{reply.int_at("{change}.from")} to {reply.int_at("{change}.to")} on {day}"
    })

    "{reply.text_at("moved.{i}.guest")}: {changes.join(", ")}"
  })
}
