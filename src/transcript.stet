// Puts what happens in a cluster into words.
import ./cluster { Cluster, Event }
import ./history { Call }
import ./message { Message }
import ./record { CallId, blank, server_name }
import ./records { Records, for_reason, joined }

// Which events to print: none, the calls with the crashes and restarts, or the messages too.
pub type Detail = nothing | calls | messages

pub fn Detail.includes(self, event: Event) -> Bool {
  match event {
    :began(_) | :ended(_) | :crashed(_) | :restarted(_) => self != :nothing
    :sent(_) | :delivered(_) | :lost(_) | :repeated(_) => self == :messages
  }
}

// Returns the event's line. A message has none until something becomes of it.
pub fn describe(cluster: Cluster, event: Event) -> Text? {
  match event {
    :began(id) => "{title(id, cluster.history[id])}: begins"
    :ended(id) => describe_call(id, cluster.history[id])
    :crashed(server) => "{server_name(server)} crashes"
    :restarted(server) => "{server_name(server)} restarts"
    :delivered(message) => "  delivered {describe_message(message)}"
    :lost(message) => "  lost      {describe_message(message)}"
    :repeated(message) => "  repeated  {describe_message(message)}"
    :sent(_) => none
  }
}

pub fn describe_call(id: CallId, call: Call) -> Text {
  end = call.end else return "{title(id, call)}: still waiting for a majority"
  doubt = if call.task == :read { "no answer" } else { "unconfirmed" }
  outcome = match end.outcome {
    :succeeded(_) => "ok, {describe_answer(call)}"
    :refused(_) => "refused, as the newest record is {describe_answer(call)}"
    :timed_out => "{doubt}, as no majority replied in time"
    :crashed => "{doubt}, as its server crashed"
  }

  "{title(id, call)}: {outcome}"
}

fn describe_answer(call: Call) -> Text {
  // After its own record, a release only shows holds.
  joined(call.shown(), if call.task == :release { "; still " } else { "; " })
}

fn title(id: CallId, call: Call) -> Text {
  "{id} {call.task.name} {call.reel}{for_reason(call.reason)}"
}

// Lists just the records that a message carries, so that a hold doesn't seem to store "ungraded".
fn carried(records: Records) -> Text {
  var listed = records.list()
  if listed.size > 1 { listed.retain(item => item.record != blank) }
  joined(listed)
}

// Different messages have different texts, which a script's `repeat` relies on.
pub fn describe_message(message: Message) -> Text {
  content = match message.body {
    :request(:ask_version) => "ask for version"
    :request(:reserve(version)) => "reserve v{version}"
    :request(:ask_record) => "ask for record"
    :request(:store(records)) => "store {carried(records)}"
    :reply(:has_version(version)) => "has v{version}"
    :reply(:reserved(version)) => "reserved v{version}"
    :reply(:has_record(records)) => "has {carried(records)}"
    :reply(:stored(records)) => "stored {carried(records)}"
  }

  route = "{server_name(message.sender())} > {server_name(message.receiver())}"
  "{route} for {message.call} {message.reel}{for_reason(message.reason)}: {content}"
}
