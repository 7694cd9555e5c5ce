// Reads a batch's input, and refuses one that has a bad line or may have been cut off.
part proofs/batch

import ./requests { Mistake, Request }

pub data BadLine { number: Int, mistake: Mistake }

pub BadLine is Shown {
  fn text(self) -> LogLine { "line {@number} isn't a valid request: {@mistake}" }
}

pub data CutOff { number: Int }

pub CutOff is Shown {
  fn text(self) -> LogLine {
    "line {@number} doesn't end with a newline, so the batch may have been cut off"
  }
}

// Reads one request from each whole line that isn't blank. A line is whole if a newline ends it.
pub fn parse(batch: [u8]) -> List<Request> {
  spec lines = batch.parts('\n')
  claim succeeds == (are_valid(whole_lines(batch)) and is_blank(lines[lines.size - 1]))
  claim if succeeds { result == requests_in(whole_lines(batch)) }

  // The first line that's at fault is the one reported.
  claim if fails CutOff { number } { number == lines.size and are_valid(whole_lines(batch)) }
  claim if fails BadLine { number, .. } {
    1 <= number < lines.size and are_valid(lines[..number - 1]) and not are_valid(lines[..number])
  }

  var asked = List<Request>(), rest = batch, number = 1
  while rest.cut('\n') is (line, some(after)) {
    invariant 1 <= number <= lines.size and lines[number - 1..] == rest.parts('\n')
    invariant are_valid(lines[..number - 1]) and asked == requests_in(lines[..number - 1])

    if not is_blank(line) {
      asked.push(parse_line(line) catch mistake { fail BadLine { number, mistake } })
    }

    rest = after
    number += 1
  }

  if not is_blank(rest) { fail CutOff { number } }
  asked
}

// The lines that end with a newline, each without it.
spec fn whole_lines(batch: [u8]) -> [[u8]] {
  lines = batch.parts('\n')
  lines[..lines.size - 1]
}

spec fn are_valid(lines: [[u8]]) -> Bool {
  every line in lines { is_blank(line) or request_in(line) is not none }
}

spec fn requests_in(lines: [[u8]]) -> [Request] {
  lines.filter(line => not is_blank(line)).filter_map(line => request_in(line))
}

spec fn request_in(line: [u8]) -> Request? {
  parse_line(line) catch _ { none }
}

fn is_blank(line: [u8]) -> Bool { line.utf8() is some(text) and text.is_blank() }

fn parse_line(line: [u8]) -> Request {
  text = line.utf8() else fail Mistake.not_text
  requests.parse(text.words().list())
}
