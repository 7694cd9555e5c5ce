// Why a batch that's cut off can't ask for anything that the full one doesn't.
part of requests

// Wherever a batch is cut off, what's accepted of it is the first few of its requests, unaltered.
pub proof fn a_cut_alters_no_request(batch: [u8], cut: Size) {
  require cut <= batch.size
  claim if parse_batch(batch) succeeds and parse_batch(batch[..cut]) succeeds {
    parse_batch(batch).starts_with(parse_batch(batch[..cut]))
  }

  if batch[..cut].find_last('\n') is some(end) {
    prove batch == batch[..end] + ['\n'] + batch[end + 1..]
    prove batch[..cut] == batch[..end] + ['\n'] + batch[end + 1..cut]
    prove not batch[end + 1..cut].has('\n')
    parts_join(batch[..end], '\n', batch[end + 1..])
    parts_join(batch[..end], '\n', batch[end + 1..cut])
    arrived = batch[..end].parts('\n')
    lost = whole_lines(batch[end + 1..])
    prove whole_lines(batch[..cut]) == arrived
    prove whole_lines(batch) == arrived + lost
    prove requests_in(arrived + lost) == requests_in(arrived) + requests_in(lost)
  } else {
    parts_one(batch[..cut], '\n')
  }
}
