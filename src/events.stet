// What a laptop has to tell during a step. words.stet says how each event is written.
import ./change { Change, Identity, Point }
import ./conflicts { Conflict }
import ./disk { Disk }
import ./node { Receipt }

pub data Event { laptop: Text, news: News }

pub type News =
  | saved(Change)
  | received(from: Text, count: Int)
  | found_fork(Point, trunk: Identity, branches: List<Identity>)
  | renamed(Identity)
  | rescued(Change, label: Identity)
  | found_conflict(Conflict)
  | has_conflict(Conflict)
  | lost_message(to: Text)
  | missed_while_off(from: Text)
  | missed_while_retired(from: Text)
  | showed(Identity, settings: Map<Text, Change>)

// What a message brought, by its receipt and the disk that it left.
pub fn news_of(receipt: Receipt, disk: Disk, from: Str) -> List<News> {
  history = disk.history
  var news = List<News>()
  if not receipt.added.is_empty() { news.push(:received(from, receipt.added.size)) }
  for point in receipt.forks {
    news.push(:found_fork(point, history.identity_at(point), history.branches_at(point)))
  }

  for tag in receipt.added {
    if history.is_rescued(tag) {
      news.push(:rescued(history.changes[tag], history.labels[tag]))
    }
  }

  news
}
