// Why a batch that's cut off can't ask for anything that the full one doesn't.
part of batch

// Wherever a batch is cut off, what's accepted of it is the first few of its requests, unaltered.
pub proof fn a_cut_alters_no_request(batch: [u8], cut: Size) {
  require cut <= batch.size
  claim if parse(batch) succeeds and parse(batch[..cut]) succeeds {
    parse(batch).starts_with(parse(batch[..cut]))
  }

  // Up to the last newline that arrived, the two have the same lines.
  if batch[..cut].find_last('\n') is some(end) {
    prove batch == batch[..end] + ['\n'] + batch[end + 1..]
    prove batch[..cut] == batch[..end] + ['\n'] + batch[end + 1..cut]
    arrived = batch[..end].parts('\n')
    lost = whole_lines(batch[end + 1..])
    prove whole_lines(batch) == arrived + lost
  }
}
