// A plain record of what was asked and delivered. From it come the rows that a box should draw, and
// the requests that it should make.
import ../../combobox { Batch, OptionKey, Options, Request, Suggestion }

// A version counts the times that the typed text has changed, and a position is in `Ledger.sent`.
pub data Sent { request: Request, version: Int, position: Int, has_failed: Bool = false }
pub data Delivery { sent: Sent, batch: Batch<Text> }
pub data Listed { key: OptionKey, suggestion: Suggestion<Text> }

pub data Ledger {
  options: Options,
  version: Int = 0,
  // Options for versions before this one are no longer of any use.
  oldest_version: Int = 0,
  // The groups that have something to ask for, and the edits that they're holding off for.
  owed: Set<Int>,
  edit_times: List<MonotonicTime> = [],
  sent: List<Sent> = [],
  deliveries: List<Delivery> = [],
}

pub fn Ledger.new(options: Options) -> Ledger {
  var ledger = Ledger { options, owed: Set() }
  ledger.forget()
  ledger
}

pub fn Ledger.groups(self) -> List<Int> { List.filled_by(@options.groups.size, group => group) }

// Starts a query that the last one's options can stand in for.
pub fn Ledger.revise(edit self, now: MonotonicTime) {
  @version += 1
  @owed = Set.of(@groups())
  @edit_times.push(now)
}

// Starts a query that they can't.
pub fn Ledger.forget(edit self) {
  @version += 1
  @oldest_version = @version
  @owed = Set.of(@groups())
  @edit_times.clear()
}

// A group lists the first answer to each page of the newest version that has any.
fn Ledger.pages(self, group: Int) -> List<Delivery> {
  usable = @deliveries.filter(
    each => each.sent.request.group == group and each.sent.version >= @oldest_version
  )
  newest = usable.map(each => each.sent.version).max()
  var pages = List<Delivery>()
  for delivery in usable {
    is_repeat = pages.any(page => page.sent.request.page == delivery.sent.request.page)
    if delivery.sent.version == newest and not is_repeat { pages.push(delivery) }
  }

  pages
}

pub fn Ledger.listed(self) -> List<Listed> {
  var listed = List<Listed>()
  for group in @groups() {
    for suggestion in @pages(group).flat_map(page => copy page.batch.suggestions) {
      key = OptionKey { group, id: suggestion.id }
      if not listed.any(each => each.key == key) { listed.push(Listed { key, suggestion }) }
    }
  }

  listed
}

pub fn Ledger.is_stale(self, group: Int) -> Bool {
  @pages(group).any(page => page.sent.version != @version)
}

pub fn Ledger.page_count(self, group: Int) -> Int {
  if @is_stale(group) { 0 } else { @pages(group).size }
}

pub fn Ledger.next_page(self, group: Int) -> Text? {
  pages = @pages(group)
  if @is_stale(group) { none } else { (try pages.last()).batch.next_page }
}

// Returns the position in `sent` of the group's last request, unless it's answered or superseded.
fn Ledger.unanswered(self, group: Int) -> Int? {
  if @owed.has(group) { return none }
  at = try @sent.find_last_where(sent => sent.request.group == group)
  if @deliveries.any(each => is_same_question(each.sent, @sent[at])) { none } else { at }
}

fn is_same_question(a: Sent, b: Sent) -> Bool {
  a.request.group == b.request.group and a.version == b.version and a.request.page == b.request.page
}

pub fn Ledger.has_failed(self, group: Int) -> Bool {
  @unanswered(group) is some(at) and @sent[at].has_failed
}

pub fn Ledger.is_awaited(self, sent: Sent) -> Bool {
  @unanswered(sent.request.group) == sent.position and not @sent[sent.position].has_failed
}

// Names the row that ends a group, if there is one.
pub fn Ledger.footer(self, group: Int) -> Text? {
  if @has_failed(group) { return "failed" }
  if @owed.has(group) or @unanswered(group) is not none { return "loading" }
  if @next_page(group) is not none { "more" } else { none }
}

// How long it is until the box should ask, if its popup is open.
pub fn Ledger.due_in(self, now: MonotonicTime) -> Duration? {
  if @owed.is_empty() { return none }
  first = @edit_times.first() else return 0s
  last = @edit_times[@edit_times.size - 1]
  max(0s, min(@options.delay - (now - last), @options.max_delay - (now - first)))
}

pub fn Ledger.send(edit self, requests: [Request]) {
  for request in requests {
    @sent.push(Sent { request, version: @version, position: @sent.size })
  }

  @owed.clear()
  @edit_times.clear()
}

// Returns whether the box should take this answer.
pub fn Ledger.deliver(edit self, sent: Sent, batch: Batch<Text>) -> Bool {
  group = sent.request.group
  is_repeat = @deliveries.any(each => is_same_question(each.sent, sent))
  @deliveries.push(Delivery { sent, batch })
  is_taken = not is_repeat and @pages(group).any(page => is_same_question(page.sent, sent))
  if is_taken and sent.version == @version { @owed.swap_remove(group) }
  is_taken
}

pub fn Ledger.time_out(edit self, sent: Sent) {
  if @is_awaited(sent) { @sent[sent.position].has_failed = true }
}

// Wants whatever a group's last row offers, if it's one of these.
pub fn Ledger.want(edit self, group: Int, footers: [Str]) {
  if @footer(group) is some(footer) and footers.has(footer) { @owed.add(group) }
}

pub fn Ledger.reopen(edit self) {
  for group in @groups() { @want(group, ["failed"]) }
}
