// Counts the hosts that a portfolio asks.

part of asking

// Each row goes through all the venues, so it asks each host once.
proof fn hosts_in_rows(requests: [(Int, Int)], rows: Int, venues: [Venue]) {
  require rows >= 0 and requests.size == rows * venues.size
  require every at, request in requests { request.1 == at % venues.size }
  claim requests.sum(request => hosts_at(venues[request.1])) == rows * host_count(venues)
  decreases rows

  if rows > 0 {
    start = (rows - 1) * venues.size
    hosts_in_rows(requests[..start], rows - 1, venues)
    prove every column in 0..venues.size { requests[start + column].1 == column }
  }
}
