// The text of the commands and the replies.
import ./suite { Command, Reply, Standing }

pub table BadLine | message: Str {
  unknown_command | "unknown command"
}

// What a waiting client is sent, without asking, when control passes to it.
pub const granted_line = "granted\n"

pub fn parse_command(line: [u8]) -> Command {
  text = line.utf8() else fail BadLine.unknown_command
  match text.words().list() {
    ["request"] => :request
    ["release"] => :release
    else => fail BadLine.unknown_command
  }
}

pub fn reply_line(reply: Reply) -> Text {
  match reply {
    :standing(standing) => "ok {standing_text(standing)}\n"
  }
}

pub fn error_line(problem: BadLine) -> Text { "error {problem.message}\n" }

fn standing_text(standing: Standing) -> Text {
  match standing {
    :in_control => "in-control"
    :waiting(place) => "waiting {place}"
    :not_in_line => "not-in-line"
  }
}
