// When the box asks its sources for options, and what becomes of a request that fails.

part of combobox

// The times of the first and last edits that no request has been sent for.
data Burst { first: MonotonicTime, last: MonotonicTime }

// Returns the requests that are due, each of them once. Answer each with `receive` or
// `report_failure`.
pub fn ComboBox.poll(edit self, now: MonotonicTime) -> List<Request> {
  claim @differs_only_in_requests(old self)
  claim every request in result {
    request.query == @typed.text and request.query_number == @query_number
  }

  // When the time is up, each group that wants something is asked, and isn't asked again.
  claim asks_no_group_twice(result)
  claim every request in result {
    (@is_open or @is_checking)
      and @could_have_sent(request)
      and old @groups[request.group].status == :wanted
      and @groups[request.group].status == :waiting
  }

  // What's sent is awaited, so its answer will be taken.
  claim if (old self).is_valid() {
    every request in result { @is_awaited(request) }
  }

  claim if (old self).next_poll_in(now) == 0s {
    every index, group in old @groups {
      if group.status == :wanted {
        any request in result { request.group == index }
      }
    }
  }

  var requests = List<Request>()
  if @next_poll_in(now) != 0s { return requests }
  @burst = none
  for index, edit group in @groups {
    if group.ask(index, @typed.text, @query_number) is some(request) { requests.push(request) }
  }

  requests
}

// Returns how long to wait before calling `poll`, or none if there's nothing to ask for. Any other
// call may change the answer.
pub fn ComboBox.next_poll_in(self, now: MonotonicTime) -> Duration? {
  if not @is_open and not @is_checking { return none }
  if not @groups.any(group => group.status == :wanted) { return none }
  burst = @burst else return 0s
  due = min(burst.last + @options.delay, burst.first + @options.max_delay)
  max(due - now, 0s)
}

// Wants a group's next page, or another try at what failed. Call it when its `more` or `failed` row
// is clicked, or when its `more` row scrolls into view.
pub fn ComboBox.load_more(edit self, group: Size) {
  require group < @group_count()
  claim @differs_only_in_requests(old self) and @leaves_other_groups(old self, group)
  claim if old @groups[group].status == :failed { @groups[group].status == :wanted }

  @groups[group].retry()
  @groups[group].want_next_page()
}

// Records that one of this box's requests failed or timed out. The group keeps its older options.
pub fn ComboBox.report_failure(edit self, request: Request) {
  require @could_have_sent(request)

  // A failure may end a check, but never makes it accept.
  claim if (old self).is_valid() {
    @differs_only_in_requests(ComboBox {
      ..old self,
      is_checking: @is_checking,
      rejection: @rejection,
    })
      and @leaves_other_groups(old self, request.group)
      and (if old @is_checking { @shows_verdict() })
      and if (old self).is_awaited(request) { @groups[request.group].status == :failed }
  }

  claim if request.query_number < old @query_number { identical(self, old self) }
  claim if not (old self).is_awaited(request) { identical(self, old self) }

  if not @is_awaited(request) { return }
  @groups[request.group].status = :failed
  @advance_check()
}

// Whether this is the request that its group is waiting for. The caller may cancel any other.
pub fn ComboBox.is_awaited(self, request: Request) -> Bool {
  require @could_have_sent(request)

  group = @groups[request.group]
  group.status == :waiting
    and request.number == group.request_count
    and request.query_number == @query_number
    and group.expects(request)
}

pub fn ComboBox.could_have_sent(self, request: Request) -> Bool {
  request.group < @groups.size and request.query_number <= @query_number
}

pub fn ComboBox.group_count(self) -> Size { @groups.size }

fn ComboBox.is_long_enough(self, text: Str) -> Bool {
  unicode.grapheme_count(text) >= @options.min_length
}

// Keeping the last query's rows until new ones arrive stops the popup from flickering.
fn ComboBox.start_query(edit self, keeps_rows: Bool) {
  @query_number += 1
  for edit group in @groups {
    group.status = :wanted
    if not keeps_rows { group.clear(@query_number) }
  }
}

fn ComboBox.retry_failed(edit self) {
  claim @has_only_retried(old self) and @differs_only_in_requests(old self)

  for edit group in @groups { group.retry() }
}

spec fn ComboBox.is_current(self, request: Request) -> Bool {
  request.query_number == @query_number
}

// Whether the request's group has stopped waiting since it sent this, or has sent another.
pub spec fn ComboBox.has_stopped_awaiting(self, request: Request) -> Bool {
  request.group < @groups.size
    and if @groups[request.group].status == :waiting {
      @groups[request.group].request_count > request.number
    } else {
      @groups[request.group].request_count >= request.number
    }
}

pub spec fn ComboBox.wants_nothing_of(self, group: Size) -> Bool {
  group < @groups.size and @groups[group].status != :wanted
}

pub spec fn asks_no_group_twice(requests: [Request]) -> Bool {
  every i, a in requests {
    every j, b in requests { i == j or a.group != b.group }
  }
}

// What had failed is wanted again, and no other request or page is newly wanted.
spec fn ComboBox.has_only_retried(self, earlier: ComboBox<T>) -> Bool {
  @groups.size == earlier.groups.size and every index, group in earlier.groups {
    identical(
      @groups[index],
      if group.status == :failed { Group { ..group, status: :wanted } } else { group },
    )
  }
}

// The field, the highlight, the options and all else are as they were, apart from how far each
// group's request has got and when the next is due.
pub spec fn ComboBox.differs_only_in_requests(self, earlier: ComboBox<T>) -> Bool {
  identical(self, ComboBox { ..earlier, groups: @groups, burst: @burst })
    and @groups.size == earlier.groups.size
    and every index, group in earlier.groups { @groups[index].differs_only_in_requests(group) }
}
