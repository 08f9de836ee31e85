// Why a file is rejected. The reason is for whoever sent it.
pub data Invalid { reason: Text }

pub fn Invalid.on_line(line: Int, problem: Str) -> Invalid {
  Invalid { reason: "line {line}: {problem}" }
}
