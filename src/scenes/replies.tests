// Reads the parts of a reply that scenes compare. As in samples.tests, `old` stands for old.test.
import json
import server/scenarios { Reply }
import ../reports

// Returns the status, the code and the index.
pub fn refusal_in(reply: Reply) -> (Int, Text, Int?) {
  (reply.status(), reply.text_at("code"), json.parse(reply.body).at("index").opt_int())
}

// Returns a line for each effect, as in "all@old +ann@old#1 -pat@far".
pub fn effects_in(reply: Reply) -> List<Text> {
  json.decode<List<reports.ShownEffect>>(reply.json_at("effects")).map(effect => {
    words =
      effect.gains.map(gain => "+{in_short(gain)}") + effect.loses.map(loss => "-{in_short(loss)}")
    "{effect.address} {words.join(" ")}".replace(".test", "")
  })
}

fn in_short(recipient: reports.ShownRecipient) -> Text {
  "{recipient.address}{recipient.mailbox.map(number => "#{number}") else ""}"
}

// Returns each record's address.
pub fn records_in(reply: Reply) -> List<Text> {
  json.decode<List<reports.Rewrite>>(reply.json_at("records"))
    .map(record => "{record.address}".replace(".test", ""))
}

// Returns each clash's name.
pub fn clashes_in(reply: Reply) -> List<Text> {
  List.filled_by(reply.int_at("clashes.size"), i => reply.text_at("clashes.{i}.name"))
}
