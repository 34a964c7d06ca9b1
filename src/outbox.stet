// The reports that a client has yet to be sent, oldest first.
import shared_state { Queue, Visitor }
import ./subject { EndedWindow }

// A window, with the name that its client gave the feed.
pub data Report { name: Text, window: EndedWindow }

pub type Outbox {
  queue: Queue<Report> = Queue(),
  pub readonly reports: ProofOnly<List<Report>> = proof_only([]),
}
  claim @queue.size() == @reports.size
  claim every at: Int { @queue.get(at) == @reports.get(at) }

pub fn Outbox.new() -> Outbox {
  claim result.reports.is_empty()

  Outbox {}
}

pub fn Outbox.visit_tables(edit self, edit visitor: Visitor) {
  claim @reports == old @reports

  @queue.visit(edit visitor)
}

pub fn Outbox.size(self) -> Size {
  claim result == @reports.size

  @queue.size()
}

// Counts the newest reports, as far back as their windows end at `end`.
pub fn Outbox.count_ending_at(self, end: Int) -> Size {
  var count = 0
  while @queue.get(@size() - 1 - count)?.window.end == end { count += 1 }
  count
}

pub fn Outbox.push(edit self, take report: Report) {
  claim @reports == old @reports + [report]

  @reports = proof_only(@reports + [report])
  @queue.push_back(report)
}

pub fn Outbox.take_all(edit self) -> List<Report> {
  claim result == old @reports and @reports.is_empty()

  taken: List<Report> =
    List.filled_by(@size(), at => @queue.get(at) else panic("a queue has no holes"))
  self = Outbox()
  taken
}

// Drops one feed's reports. A proof can't follow `Queue.retain`, which copies every item too.
pub fn Outbox.drop_feed(edit self, name: Str) {
  claim @reports == (old @reports).filter(report => report.name != name)

  reports = @take_all()
  for report in reports {
    if report.name != name { @push(report) }
  }
}
